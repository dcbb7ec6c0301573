# Notes

## Open questions
- **Who may be a designer?** Quotes and failures give away a glassmaker's prices and limits, so a
  rival who could sign up as a designer would learn them. An operator therefore admits each account,
  in one role for good. The operator has to know who is behind it, and mustn't be a glassmaker.
- **How much air is required?** SPEC.md gives no figure. It's what the perfume grows by from 20 °C
  to its warmest, plus a cushion so that the air isn't squeezed to nothing. The defaults are 50 °C,
  0.11 % a degree and 3 % of the label, and a sketch may give its own.
- **Should a bottle that tips easily fail?** Stability isn't among the glassmakers' limits in
  SPEC.md, so the tipping angle is reported and fails nothing.

## Rules that must always hold
1. A bottle gets a quote only if it holds its labeled volume and the required air, with the pump in.
2. A sketch whose inner shape crosses the outer one, at any height, is refused.
3. No glassmaker ever sees or changes another's limits or prices.
4. A glassmaker never quotes for a bottle that breaks one of their limits, and the designer is told
   every height where it does.
5. A quote is what the glassmaker's price table says for that quantity.
6. A designer's sketch is seen by nobody else, and isn't lost once it has been accepted.
