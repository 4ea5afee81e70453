# Reviews

## 2027-01-09, at 5d8c2ac
One small bug, in a plan's wording. I found no wrong amount, lost data, panic or slow case.

### What I tried
All of it went to the built server, over TCP.
- 6,000 random sessions with answers, `EDIT`, `UNDO`, tables, `reuse` and sizes. A cook of my own followed their 10,659 plans, of which 4,271 had several tables. She never ran short, kept every size, laid every shot and accounted for all the food. Each `SCRIPT` rebuilt the same `TRACE` and `PLAN`.
- Odd numbers, units and names, in several alphabets, and the edges of `ROUND`.
- Shoots at the limits, with plans of up to 9 MB, and 20,000 `PLAN`s sent at once. No such session took a second.
- Fifty stylists at once, one beside the largest shoot, and a client that closes its sending side. At a shutdown, those I checked got their scripts, even in a question or partway through a line.

### Bug: a heading's extra has no decimal
    INGREDIENT 480 g flour
    STEP Bake: flour -> 24 buns
    DONE
    SHOW 25 buns
    PLAN

NOTES.md says that a fraction with a denominator over 16 is followed by a decimal, so the extra should have `(about 0.0417)`. The plan says `Step 1. Bake: 1 1/24 x the recipe (about 1.04), so 1/24 extra`. `Batches in all` does the same. The amounts are right.

### For the owner to decide
These follow the rules as they're written, but could mislead a cook, and none gets a warning. The worst is first.

1. **`SPLIT` can still make food from nowhere.** Only the inputs of a step with a stated yield are protected. Should these be refused too?
   - With 200 g of butter, enter `STEP Soften: butter -> soft butter` and `STEP Melt: soft butter -> 200 g melted butter`. Use butter again, and answer `SPLIT 1/2`. The plan for `SHOW melted butter` buys 100 g and makes 200 g.
   - With 4 apples and some sugar, enter `STEP Bake: apples, sugar -> 4 baked apples` and `STEP Stew: 2 apples -> sauce`, and answer `SPLIT 1/2`. The plan for `SHOW 4 baked apples` buys 2 apples.
2. **A cut that's entered as a step can put scraps in a photograph,** and that's the way that the server advises for later tables. Should such a step get its part in one piece?
   - `SHOW 3/4 tart, 3 spares` is refused. But after `STEP Cut: 3/4 tart -> 1 cut tart`, `SHOW cut tart, 3 spares` bakes three tarts, so one spare is three loose quarters.
   - With `STEP Halve: tart -> 2 tart halves`, send `SHOW 3/4 tart, 2 spares`, `TABLE 2` and `SHOW tart halves`. Table 2 bakes nothing, so the half that it photographs is two loose quarters.
3. **An edited script can move `ADD` and `ROUND` to another step.** Both go by number. A script kneads in step 1 and melts a glaze in step 2, and has `ADD 1 for salt` and `ROUND step 1 to 1/2`. With those two steps swapped, both lines get an `OK`. The salt goes into the glaze, and the plan for one bun kneads 1/12 of the recipe. Should a script name the step too?
4. **`MORE` changes what a size comes to.** Should it keep its amount, or should the reply say so?
   - A step kneads 480 g of flour, and has `ROUND step 1 to 1`. After `EDIT`, a new step that uses the dough, and `MORE`, the same shot of one bun kneads 960 g. That may not fit the mixer.
   - If `MORE` takes a step from 12 buns to 13, no half, third or quarter of it comes out whole. `ROUND` to 1/4 gets its usual `OK`, and the plan for one bun bakes 13.
5. **A plan of one table has no `SET ASIDE` for an ingredient.** After `SHOW lemon, 2 spares`, only the shopping list says `1 to photograph, 2 spare`, so a cook who has just the steps isn't told. A plan of several tables has those lines. Should this one too?
