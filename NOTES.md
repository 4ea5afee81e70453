# Notes

## Open questions
None.

## Rules that must always hold
1. No food goes missing or comes from nowhere. All that's bought or made is used later, set aside or explicitly discarded, to the exact fraction.
2. No two things on a table share a portion. Only a `reuse` photograph ever comes back, once its table is shot. Any other photograph, and every spare, is never cooked further or counted for another.
3. A cook who follows the plan in order never runs short, and no food is used before it's made or has come back. The plan gives each step its ingredients in the recipe's proportions, and the stylist every stage and spare that she asked for.
4. Whole items are rounded up once for the whole shoot, after all the needs for them are added together. Nothing is bought or cooked that the shoot could do without, given the sizes of its steps.
5. The server never guesses. Food that's unused or used twice stops the dialogue until the stylist says what to do.
6. A line that's refused changes nothing, and nobody's recipe affects anyone else's.
7. No answer leaves a step with a stated yield less food than it was entered with.
8. A line that names its food with `for`, or its step with `making`, is never applied to another food or step.
9. Every photograph and spare that's accepted can be cut without joining scraps, on any table.
10. On every table, a step is done only in an amount that keeps all of its items whole and, if it has a size, is a multiple of it. So in quarters, a step that makes 6 buns is done 1/2 or 1 times, and never 3/4. Only `PLAN` uses a size, as a part of the step as the recipe has it then, even if `MORE` came after the `ROUND`.
11. A share is never read as a count, and a doubtful singular never takes several items unless its amount asks for them.
12. No step takes more than 30 foods, and `PLAN` replies to any shoot that was accepted.

## Other rules
**Names and amounts**
- Names ignore case, and a regular plural matches its singular. Two foods can't have names that match, and a name that would match two foods is refused.
- A name begins with a letter, and not with `half of`, `half the` or `rest of`. If it begins like a unit, count it with an x, as in `12 x cup cakes`.
- Units convert only between g and kg, oz and lb, ml and l, or tsp, tbsp and cup (1 cup = 16 tbsp = 48 tsp).
- An amount that could be read in two ways is accepted, and the reply shows how it was read. `1 pound cake` is a pound of cake, and `3 cookies` is three batches if their step gave no count.
- The items that make a singular doubtful include those that are already used, and those that `MORE` added. Such a singular can still be measured in batches, so `1 batch of slice` is all eight.
- A food keeps the unit that it was entered in, so 1/4 tsp out of a cup is printed as 1/192 cup.
- A fraction with a denominator over 16 is followed by a decimal, which is within half a percent of it.
- A batch is the amount that a food was entered with, even after `MORE`.

**Questions**
- `DONE` serves what the last step makes without asking, unless that step makes several things.
- `MORE` uses up leftovers before it buys anything, and can leave new ones for `DONE` to ask about.
- Whether a step has a stated yield is settled when it's entered, and `ADD` doesn't change that. `SPLIT` can't cut back even what `ADD` or `MORE` gave such a step.
- A question doesn't offer `REST` to a step with a stated yield. It offers `SPLIT` unless every share would be refused. The `1/2` in that choice is only an example, and may itself be refused.
- The steps that a question offers for `ADD` include any that already take 30 foods.
- After `for` or `making` comes just a name. `DISCARD for half of milk` is refused, since an answer can't take an amount.

**Shots**
- A food has one shot on each table, so a second `SHOW` of it there replaces the first, along with its `reuse`. `DROP` takes that whole shot off, whatever amount it names.
- Shots keep their amounts and tables through an `EDIT`, and the chosen table stays chosen.
- Part of a counted food is refused on a later table even if the earlier ones are empty, and with `reuse` even if no other table has shots.

**Plans**
- No batch is cooked to eat. A plan makes only what the shots and the steps' sizes call for, and calls whatever is beyond the recipe's one batch extra.
- A step may get its part of a counted food as scraps, such as the quarters that three shots of 3/4 tart leave.
- What's left of an ingredient is discarded on the shopping list, and gets no `Hold` or `Discard` at a table.
- On a table, a shot's `SET ASIDE` lines follow the step that makes its food. They come before the steps if it's an ingredient, or its step doesn't run for that table.
- In each part of a plan, foods go in the order that the recipe entered them, so `Hold` and `Discard` lines can alternate. A list of shots is in the order that they were first shown.
- The last line of a plan counts a food as a stage once for each table that it's on.

**Lines and scripts**
- `SCRIPT` writes an answer or a `ROUND` in one form, so `split 0.5` becomes `SPLIT 1/2 for butter`. That's the line that counts toward the script's limit, and that `UNDO` quotes.
- Blank lines and lines that begin with `#` get no reply. A line that isn't understood leaves the connection open.
- A line counts only once its newline arrives. If that takes over five minutes, the server sends the script and hangs up.
