# Reviews

## 2027-01-09, at 5d8c2ac
One small bug, in a plan's wording. I found no wrong amount, lost data, panic or slow case.

### What I tried
All of it went to the built server, over TCP.
- 6,000 random sessions with answers, `EDIT`, `UNDO`, tables, `reuse` and sizes. A cook of my own followed their 10,659 plans, of which 4,271 had several tables. She never ran short, kept every size, laid every shot and accounted for all the food. Each `SCRIPT` rebuilt the same `TRACE` and `PLAN`.
- Odd numbers, units and names, in several alphabets, and the edges of `ROUND`.
- Shoots at the limits, with plans of up to 9 MB, and 20,000 `PLAN`s sent at once. No such session took a second.
- Fifty stylists at once, one beside the largest shoot, and a client that closes its sending side. At a shutdown, those I checked got their scripts, even in a question or partway through a line.

### Bug: a heading's extra has no decimal
    INGREDIENT 480 g flour
    STEP Bake: flour -> 24 buns
    DONE
    SHOW 25 buns
    PLAN

NOTES.md says that a fraction with a denominator over 16 is followed by a decimal, so the extra should have `(about 0.0417)`. The plan says `Step 1. Bake: 1 1/24 x the recipe (about 1.04), so 1/24 extra`. `Batches in all` does the same. The amounts are right.

### For the owner to decide
These follow the rules as they're written, but could mislead a cook, and none gets a warning. The worst is first.

1. **`SPLIT` can still make food from nowhere.** Only the inputs of a step with a stated yield are protected. Should these be refused too?
   - With 200 g of butter, enter `STEP Soften: butter -> soft butter` and `STEP Melt: soft butter -> 200 g melted butter`. Use butter again, and answer `SPLIT 1/2`. The plan for `SHOW melted butter` buys 100 g and makes 200 g.
   - With 4 apples and some sugar, enter `STEP Bake: apples, sugar -> 4 baked apples` and `STEP Stew: 2 apples -> sauce`, and answer `SPLIT 1/2`. The plan for `SHOW 4 baked apples` buys 2 apples.
2. **A cut that's entered as a step can put scraps in a photograph,** and that's the way that the server advises for later tables. Should such a step get its part in one piece?
   - `SHOW 3/4 tart, 3 spares` is refused. But after `STEP Cut: 3/4 tart -> 1 cut tart`, `SHOW cut tart, 3 spares` bakes three tarts, so one spare is three loose quarters.
   - With `STEP Halve: tart -> 2 tart halves`, send `SHOW 3/4 tart, 2 spares`, `TABLE 2` and `SHOW tart halves`. Table 2 bakes nothing, so the half that it photographs is two loose quarters.
3. **An edited script can move `ADD` and `ROUND` to another step.** Both go by number. A script kneads in step 1 and melts a glaze in step 2, and has `ADD 1 for salt` and `ROUND step 1 to 1/2`. With those two steps swapped, both lines get an `OK`. The salt goes into the glaze, and the plan for one bun kneads 1/12 of the recipe. Should a script name the step too?
4. **`MORE` changes what a size comes to.** Should it keep its amount, or should the reply say so?
   - A step kneads 480 g of flour, and has `ROUND step 1 to 1`. After `EDIT`, a new step that uses the dough, and `MORE`, the same shot of one bun kneads 960 g. That may not fit the mixer.
   - If `MORE` takes a step from 12 buns to 13, no half, third or quarter of it comes out whole. `ROUND` to 1/4 gets its usual `OK`, and the plan for one bun bakes 13.
5. **A plan of one table has no `SET ASIDE` for an ingredient.** After `SHOW lemon, 2 spares`, only the shopping list says `1 to photograph, 2 spare`, so a cook who has just the steps isn't told. A plan of several tables has those lines. Should this one too?

## 2027-01-09, at a1550a2
One bug, in reading an amount. This review looked where the one above didn't, and all of that one's points are still open.

### What I tried
All of it went to the built server, over TCP. What isn't listed further down was right.
- Amounts as cookbooks word them, and every pair of units.
- Each of about 145,000 Unicode characters, at both ends of a name. Every `SCRIPT`, with its named answers, rebuilt the same `TRACE`.
- 2,700 recipes of 3 to 12 weighed parts, to see when the fractions get too long.
- Shares after `MORE`, a script sent twice, and steps that `ADD` takes past 30 inputs.
- A full server, which turned the newcomer away and kept a waiting stylist's recipe. A line left unfinished, and a plan left unread, for five real minutes.
- A shutdown while eight stylists were pasting, typing or not reading. Each script had as many shots as had got an `OK`.

### Bug: `1/2 the apples` is half of one apple
    INGREDIENT 6 apples
    INGREDIENT 100 g sugar
    STEP Stew: 1/2 the apples, sugar -> puree
    STEP Slice: rest of the apples -> fans
    STEP Layer: puree, fans -> 1 tart
    DONE
    SHOW puree
    PLAN

Step 1 should take 3 apples, as it does for `1/2 of the apples`, or else the line should be refused, as `1/2 the sugar` is. These words have only one meaning, so they aren't the "doubtful amount" of NOTES.md.

The server gives step 1 half an apple and step 2 the other 5 1/2, and asks nothing. The plan buys 1 apple, and stews half of it with all the sugar. The reply says `1/2 x apples`, which is easily read as half of them, since `1/2 x the recipe` means just that.

It's the same for any counted food, and in `SHOW`. With 12 buns, `STEP Ice: ½ the buns -> 6 iced buns` ices six out of half a bun, and `SHOW 1/2 the buns` shows half a bun.

### For the owner to decide
The worst is first.

1. **A cake of seven weighed parts can't be planned.** README.md gives the 64-bit limit, but ordinary amounts reach it. Should the plan use larger numbers, or the `ERR` say what would help?
   - List 700 g of sugar. Enter `STEP Make: 100 g sugar -> 437 g part 437`, and the same for 613, 389, 521, 743, 457 and 811. A last step takes 250 g of each and makes `1 cake`. Send `DONE`, discard the leftovers, and `SHOW cake`. `PLAN` says `Try rounder amounts`, and names no food or step.
   - With the first six parts, it buys `298 10973025346116978/18434622554959339 g sugar (about 298.60)`.
   - I also showed the cake beside 100 g of each part, with random yields from 300 g to 999 g. Of 100 recipes each, 21 with seven parts were refused, and 58 with eight. With yields to the nearest 10 g, none of up to ten parts was.
2. **A singular name in a step takes all of a counted food,** though in `SHOW` it's one. Should the step ask? After `STEP Cut: tart -> 8 slices`, `STEP Plate: slice, cream -> 1 plated slice` takes all eight, so `DONE` finds none unused. `SHOW plated slice, 2 spares` then bakes three tarts. The step's reply does say `8 x slices`.
3. **`MORE` changes what later words come to.** NOTES.md says so, and each reply has the amount. Should they be measured against a batch instead?
   - Once `MORE` has made a second tart, `SHOW half of tart` shows a whole one, and `SHOW dough` shows two batches.
   - A dough takes `half of butter`, out of 200 g, and `MORE` triples the dough. The topping's `half of butter` is then 150 g, and not 100 g.
4. **`REST` can make food from nowhere too,** as `SPLIT` does in the review above. With 6 of 12 shells left, `STEP Top: 12 shells, rest of jam -> 12 big tarts` offers `REST`. The plan for 12 big tarts then buys 6 shells. Should that be refused?
5. **What's served with the dish isn't bought.** Answer `SERVE`, "serve it with the dish", for 100 ml of cream. The plan for `SHOW tart` has no cream, and doesn't say so. She has to `SHOW cream` too. Should the plan remind her?
6. **A script that's sent again on the same connection adds shots.** Take one that ends `SHOW dough`, `TABLE 2`, `SHOW tart`. The recipe's lines are refused, but the dough goes on table 2 as well, and the flour goes from 400 g to 600 g. `SCRIPT`'s reply says to use a new connection, but README.md doesn't. Should a script choose table 1 first?
7. **`ADD` isn't held to a step's 30 inputs, so a plan can outgrow its connection's memory.** I don't count it as a bug, since no real recipe is like this. Step 1 makes 190 foods. Each of 97 more steps takes a batch of the first and all that the step before it made, with `MORE` if asked, and then gets the other 189 by `DONE` and `ADD`. Each of 20 tables shows `3333333345/10000000037` of the last food. `PLAN` resets the connection, with no script. The server stays up.
