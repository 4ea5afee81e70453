# Notes

## Open questions
- **Are all the chosen stages on the table at once?** We assume so, and give each its own food. A stage that could be photographed alone and then cooked further isn't modeled.
- **Is a batch to eat cooked as well?** We assume not. The plan makes only what the photographs need, and calls whatever is beyond the recipe's one batch extra.
- **Should the server keep recipes?** The spec doesn't ask for it, so a recipe lasts as long as its connection. The stylist can take away a script that rebuilds it.
- **May leftover pieces of whole items be put together?** The spec rounds up only after all needs are combined, so we assume they may. Three portions of 2/3 of a tart take two tarts.

## Rules that must always hold
1. No food goes missing or comes from nowhere. All that's bought or made is used later, set aside or explicitly discarded, to the exact fraction.
2. No two things on the table share a portion. What's set aside for a photograph or a spare is never cooked further, or counted for another.
3. The cook never runs short. The plan gives each step its ingredients in the recipe's proportions, and the stylist every stage and spare that she asked for.
4. Whole items are rounded up once, after all the needs for them are added together. Nobody buys an egg or bakes a tart too many.
5. The server never guesses. Food that's unused or used twice stops the dialogue until the stylist says what to do.
6. A line that's refused changes nothing, and nobody's recipe affects anyone else's.

## Other rules
- Names ignore case, and a regular plural matches its singular. Two foods can't have names that match, and a name that would match two foods is refused.
- A name begins with a letter. If it begins like a unit, count it with an x, as in `12 x cup cakes`.
- Units convert only between g and kg, oz and lb, ml and l, or tsp, tbsp and cup (1 cup = 16 tbsp = 48 tsp).
- A fraction with a denominator over 16 is followed by a decimal, which is within half a percent of it.
- A batch is the amount that a food was entered with, even after `MORE`. A share, or a name by itself, is measured against all that the recipe has, including what `MORE` added.
- `DONE` serves what the last step makes without asking, unless that step makes several things.
- `MORE` uses up leftovers before it buys anything, and can leave new ones for `DONE` to ask about.
- `SPLIT` cuts back the earlier steps in proportion, and no more than it has to.
- A step that makes several kinds of whole item is scaled so that all of them come out whole.
- A plan doesn't provide for what the recipe serves or discards. To allow for trimmings, make them an output of the step.
- A second `SHOW` of a food replaces the first. Shots keep their amounts through an `EDIT`.
- Blank lines and lines that begin with `#` get no reply. A line that isn't understood leaves the connection open.
