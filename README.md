# Recipe to Photo Prep

A TCP dialogue for food stylists. Enter a recipe, and the server follows each mixture through it, asking about anything unused or used twice. Then choose the stages to photograph, together or table by table. It works backward to one shopping list, the extra batches, and what to set aside at each step.

    stet build
    tmp/main --listen 127.0.0.1:7070

Connect with any line client, such as `nc 127.0.0.1 7070`, and send this:

    INGREDIENT 250 g flour
    INGREDIENT 125 g butter
    INGREDIENT 3 eggs
    INGREDIENT 300 ml cream
    STEP Rub in: flour, butter, 1 egg -> dough
    STEP Blind-bake: dough -> 1 shell
    STEP Whisk: rest of eggs, cream -> filling
    STEP Half fill: shell, half of filling -> 1 half-filled tart
    STEP Top up and bake: half-filled tart, rest of filling -> 1 tart
    STEP Cut: tart -> 8 slices
    DONE
    SHOW 1/2 dough
    SHOW half-filled tart
    SHOW slice, 2 spares
    PLAN

The plan begins:

    Shopping list
      625 g flour: 625 g to step 1
      312 1/2 g butter: 312 1/2 g to step 1
      6 x eggs: 2 1/2 to step 1, 3 to step 3, 1/2 discarded
      450 ml cream: 450 ml to step 3
    Step 1. Rub in: 2 1/2 x the recipe, so 1 1/2 extra
      Take 625 g flour, 312 1/2 g butter, 2 1/2 x eggs
      Make 2 1/2 batches of dough
      Keep 2 batches of dough for step 2
      SET ASIDE 1/2 batch of dough to photograph

## The dialogue
Send one command on each line, in UTF-8. A reply is any number of indented lines, and then one that begins with `OK`, `ASK`, `ERR` or `BYE`. The server greets you with an `OK`.

| Command | What it does |
|-|-|
| `INGREDIENT 250 g flour` | Lists something to buy. With no unit, as in `3 eggs`, it's bought whole. |
| `STEP action: inputs -> outputs` | Adds a step. Commas separate the foods. |
| `DONE` | Asks about whatever is unused, and goes to shot mode. |
| `SHOW slice, 2 spares` | Puts a stage or an ingredient on the chosen table. Spares are optional. With no amount, it shows one whole item, or all of anything else. It can end with `, reuse`. |
| `DROP slice` | Takes it off that table. |
| `TABLE 2` | Chooses a table, from 1 to 20, and lists its shots. A session begins at table 1. |
| `ROUND step 1 to 1/2` | Has the plan do that step only in multiples of 1, 1/2, 1/3 or 1/4 x the recipe. `ROUND step 1 to any` removes the size. |
| `PLAN` | Gives the shopping list and the cook's instructions. |
| `EDIT` | Leaves shot mode, to add to the recipe. |
| `TRACE` | Shows where each food goes in the recipe. |
| `UNDO` | Takes back the last command, along with its questions. |
| `SCRIPT` | Lists the lines that rebuild your work. |
| `HELP`, `QUIT` | |

**An input** is `flour` (all of it), `100 g flour`, `2 eggs`, `1/2 batch of dough`, `1/3 of flour`, `half of flour` or `rest of flour`. After a number or `half`, `the` means `of the`. So `1/2 the apples` is half of them, `2 the apples` is refused, and `1/2 apple` is half an apple. Numbers look like `2`, `1.5`, `3/4`, `1 1/2` or `1½`. The units are g, kg, oz, lb, ml, l, tsp, tbsp, cup and pinch, and each may have a full stop, as in `1/2 tsp. salt`. A word that isn't a unit begins the name of a whole item, so `1 pint cream` is one "pint cream".

**A singular is doubtful** if a counted food was entered in the plural, and the recipe has more than one. After `-> 8 slices`, a step can't take just `slice`, and neither a step nor `SHOW` can take a share such as `half of slice`. Write a count, as in `1 slice`, or the plural. `SHOW slice` is one slice, and `rest of slice` is all that's left. A name that's typed as it was entered is never doubtful, so after `INGREDIENT 3 egg`, `egg` in a step takes all three.

**An output** is a mixture, such as `dough` or `500 g dough`, which can be made in any amount. Or it's a count of whole items, such as `1 tart` or `3 yolks, 3 whites`. Give a count to anything that can't be made in part, or the plan for one slice will bake an eighth of a tart.

**A question** has to be answered, or undone, before the recipe can go on:

| When | Answers |
|-|-|
| A step wants more of a food than is left | `MORE` buys or makes enough. `SPLIT 1/2` gives this step that share, and cuts back the earlier ones. `REST` uses what's left. |
| A food is unused at `DONE` | `DISCARD`, `SERVE`, or `ADD 2` to put it into step 2. |

After `MORE`, shares, bare names and sizes are measured against the larger amount, so once it has made a second tart, `half of tart` is a whole one.

Served food is bought only if it's shown, so `SHOW` the cream that goes with the tart. `DISCARD` means surplus, which a plan doesn't make. So enter a cooking loss as an output of its step, as in `STEP Strain: custard -> 300 g smooth custard, 100 g lumps`, and discard that.

Any answer can end with `for` and a food, as in `ADD 2 for milk`. It's then refused unless the question is about that food. `SCRIPT` writes every answer this way, so an edit can't move one to another food.

`ADD` and `ROUND` can end with `, making` and a food, as in `ADD 1 for salt, making dough`. The line is then refused unless that step makes that food, and the `ERR` names the step that does, if any. `SCRIPT` writes them all this way, with the step's first output, so moving a step can't send them to another.

**A stated yield** is a unit on anything that a step makes, as in `butter -> 200 g melted butter`, or a count where the step's only input is a counted food, as in `eggs -> 3 yolks`. A `SPLIT` or `REST` that would give such a step less food is refused, so answer `MORE` or correct the step's amounts. But `SPLIT` can cut back an earlier step that feeds a stated yield. And `SPLIT` and `REST` can short a step that makes counted items from several foods, as in `apples, sugar -> 4 baked apples`. Yields are otherwise taken on trust, since rice gains weight. If you enter a step that melts 100 g of butter into 200 g, the plan believes it.

**A shot of a counted food** is whole items and at most one piece, cut from a single item, and so is each spare. Pieces share an item where they fit. `SHOW` is refused if they can't all be cut that way from their own total, rounded up. So `3/4 tart` can have two spares but not three, since three tarts would leave the last as loose quarters.

**Tables** are photographed in number order, skipping empty ones. If a `SHOW` ends with `, reuse`, after any spares, that photograph's food comes back once its table is shot, to be cooked on or shown later. Spares never come back. So for the tart above, this needs just one batch of dough:

    SHOW dough, reuse
    TABLE 2
    SHOW tart, reuse
    TABLE 3
    SHOW slice, 1 spare

The plan then has one shopping list, the `Batches in all`, and each table with just the steps that run for it. It cooks as little and as late as it can, so a step may run again for a later table. After each `PHOTOGRAPH`, it says what to `TAKE BACK`. Then it says to `Hold` what's left of each made food that a later table takes or shows, and to `Discard` the others. The shopping list has food that comes back only where it ends up. If just one table has shots, the plan doesn't mention tables, and ignores `reuse`. With one table, an ingredient's photograph is only on the shopping list, and gets no `SET ASIDE` line.

**The server doesn't know how long food keeps.** It will hold whipped cream from table 1 to table 20, so check each `Hold` yourself.

A cut can't be undone, so part of a counted food can be shown only on table 1, without `reuse`. To show it anywhere else, enter the cut as a step, as in `STEP Halve: tart -> 2 tart halves`. A cut that's entered as a step may be given scraps, such as two quarters to make a half.

**A step's size** is for a step that can't be done in just any amount, as when a mixer can't knead a sixth of a dough. Give it in shot mode, with `ROUND`. The plan then does that step in the fewest multiples of its size that make enough and keep its items whole, or skips it if nothing needs it. Earlier steps and the shopping list grow to feed it. Later steps take only what they need, and the surplus is held or discarded like any other. A size applies on every table, and lasts through an `EDIT`, until another `ROUND` of that step replaces it. `TRACE` and `MORE` ignore it.

**Nothing is saved.** Each connection has its own recipe, and there's no sign-in. Keep the lines from `SCRIPT`, and send them again to resume, or edit them to correct an early step. A script goes on a new connection, since on the old one its shots would be added to whichever table is chosen. The server also sends the script before it hangs up, at a shutdown or after two idle hours.

**Limits.** A recipe has up to 300 foods and 100 steps, and a shot 1,000 spares. A step takes up to 30 foods, so an `ADD` that would give it another is refused, and the question stays open. A name has up to 80 bytes, a line 2,000 and a script 500,000. `UNDO` goes back 20 commands. An amount whose fraction won't fit in 64-bit numbers is refused, and never rounded. Many weighed mixtures can make a plan's fractions too long, and `ROUND` on their steps may help.

## What's proved
These are about the amounts that the server works out, whenever it gives an answer.

**In any recipe or plan**
- Adding, subtracting, multiplying and dividing amounts is exact.
- A food goes only to steps after the one that makes it.

**In a recipe, a shopping list or a plan of one table**
- A food's portions and what's left of it add up to exactly its total, so no two portions overlap. There's always enough for a portion when it's taken.
- No step, photograph or other place gets two portions of one food.

**In a plan of one table**
- Each photograph has a portion, and so do its spares, in the amount that was asked for. Each step takes and makes the recipe's amounts, times that step's batches. All the rest is discarded, and there are no other portions.
- An ingredient is bought in just the amount that all the steps, photographs and spares need together. For a whole item, that sum is rounded up, once.
- Each step is scaled to the least that covers those combined needs, keeps its items whole, and is a multiple of its size if it has one.
- Nobody buys or makes part of a whole item. Less than one item of a counted food is discarded, unless its step has a size or makes something else too, as whites come with yolks. An ingredient that's weighed or measured is never discarded.

**In a plan of several tables**
- When a table is laid, enough of every food has been bought or made for its shots and spares, all the steps so far, and all that earlier tables didn't give back. Only a `reuse` photograph is given back.
- By then, each step has been done the fewest times that make enough, keep its items whole and fit its size. No other plan that keeps those rules does any step less often, or needs less of any food.
- On every table, a step with a size is done only in a multiple of it.
- An ingredient is bought in the least amount that gets through the whole shoot. For a whole item, that's rounded up, once. The shopping list adds up each use over the tables, and discards the rest.
- After each table, exactly what's left of each made food is held or discarded. It's held if, and only if, a later table takes or shows that food.

**In the dialogue**
- The singular of a counted food that was entered in the plural comes to at most one item when it has no amount, and a share of it to at most that share of one item, in a step or in `SHOW`. Telling a singular from a plural is only tested.
- A step gets a question if, and only if, it wants more of a food than is left.
- No step takes more than 30 foods, whether it got them from `STEP` or from `ADD`.
- `DONE` asks about unused food until there's none, and shot mode is closed until then. That it serves just the finished dish without asking is only tested.
- `MORE` keeps every step's proportions, and adds the least that covers the shortage and keeps items whole. It ignores the steps' sizes.
- `SPLIT` changes no earlier portion if the share is already left. Otherwise it shrinks that food's portions in one proportion, to leave exactly the share.
- No answer takes food away from a step with a stated yield, or gives a new one less than it asked for. A `SPLIT` can still cut back an earlier step that feeds it. Telling which steps have a stated yield is only tested.
- An answer that names a food is accepted only while the question is about that food. Telling which food a question is about, the rules for plurals and the names that `SCRIPT` writes are only tested.
- An `ADD` or `ROUND` that names a food after `making` is accepted only if the step that it numbers makes that food. That it then acts on just that step, and the names that `SCRIPT` writes, are only tested.
- Every shot of a counted food, with its spares, can be cut from their total, rounded up, without joining scraps. The check for that refuses no shot that can. This doesn't cover a cut that's entered as a step.
- Part of a counted food is never shown on any table but table 1, nor with `reuse`. That later shots then find whole items, and not scraps, is only tested.
- `ROUND` changes nothing in the recipe or on the tables, and no other command but `UNDO` changes a size.
- A command that's refused leaves the session as it was.

**Where the proofs stop**
- Reading a line is only tested. That includes telling a share from a count, finding its foods, converting its units and, but for a singular, working out its amounts.
- Passing a command to the proved code is only tested. So is that `SHOW`, `DROP`, `TABLE` and `ROUND` record what was typed, and that `PLAN` is given those shots and sizes.
- Putting a reply into words is only tested. That includes the order of a plan's lines and, with several tables, the amounts in its `Take`, `Make`, `SET ASIDE` and `TAKE BACK` lines.
- The proofs don't say that a good line is accepted, or that a plan is found.
- Each food balances by itself. Nothing proves that a step's inputs can really make its yield.

**Checked as the server runs.** The proofs rely on a new food's amount being more than 0, a step's count of items being whole, and a `SPLIT` share being less than 1. The parser refuses anything else, and each is checked again where it's used. That a table's leftover is never less than nothing is also checked each time it's worked out.

## What's only tested
- Random dialogues are compared, after every line, with a plain model that keeps its own books. That covers which lines are accepted, the amounts that they come to, however a share is worded and whether a name is singular or plural, each question and its choices, and what the answers, `EDIT`, `TABLE`, `SHOW`, `DROP`, `ROUND` and `UNDO` do.
- A model cook follows the printed lines of random plans, and has to end with every shot on the table and all else in the bin. She also checks that each "about" decimal is there, and is right. Another follows plans of several tables, and keeps count of what's in hand and which items are uncut. A model kitchen cooks one-table plans from their data. They try each random plan without sizes and with them, and removing a shoot's sizes has to bring its first plan back. All the models use arithmetic that isn't the server's.
- Random scripts are edited and sent back, and each answer has to go to its own food or be refused. Others have their steps shuffled, and each `ADD` and `ROUND` has to go to its own step or be refused.
- Names, units, limits, the wording of other replies, `SCRIPT`, connections and stylists who work at once have tests of their own. test/run.stet sends the largest recipe and the largest shoots to the built server, which is the only check that `PLAN` fits in a connection's memory.

## The code
In src/, `fraction` and `stock` keep exact books, `recipe` traces food forward, `scaling` works backward, `step_size` says what a size is, `plan` plans one table, and `shoot` plans several. `command` and `mention` parse lines, `dialogue` carries them out, `session` keeps their history, and `talk` handles the connection. `exact`, `demand` and `shoot_rules` define the words that the claims use, and src/proofs/ has the lemmas.
