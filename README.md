# Perfume bottle feasibility

An HTTP service that tells a designer whether a sketched bottle can be made. SPEC.md describes it.
