# Recipe to Photo Prep

A cookbook shoot may need the raw dough, a half-filled tart and a finished slice on the table at once, though cooking each one destroys the one before. This server works out what to buy and cook for that. A food stylist enters her recipe over TCP, and the server asks about any food that's unused or used twice. She then chooses the stages to photograph, and gets one shopping list, the extra batches, and what to set aside at each step.

## A first shoot
Build the server, and start it:

    stet build
    tmp/main --listen 127.0.0.1:7070

Connect with any line client, such as `nc 127.0.0.1 7070`, and send these lines. Those up to `DONE` are the recipe, and each `SHOW` asks for a photograph.

    INGREDIENT 250 g flour
    INGREDIENT 125 g butter
    INGREDIENT 3 eggs
    INGREDIENT 300 ml cream
    STEP Rub in: flour, butter, 1 egg -> dough
    STEP Blind-bake: dough -> 1 shell
    STEP Whisk: rest of eggs, cream -> filling
    STEP Half fill: shell, half of filling -> 1 half-filled tart
    STEP Top up and bake: half-filled tart, rest of filling -> 1 tart
    STEP Cut: tart -> 8 slices
    DONE
    SHOW 1/2 dough
    SHOW half-filled tart
    SHOW slice, 2 spares
    PLAN

The reply to `PLAN` begins like this:

      Shopping list
        625 g flour: 625 g to step 1
        312 1/2 g butter: 312 1/2 g to step 1
        6 x eggs: 2 1/2 to step 1, 3 to step 3, 1/2 discarded
        450 ml cream: 450 ml to step 3
      Step 1. Rub in: 2 1/2 x the recipe, so 1 1/2 extra
        Take 625 g flour, 312 1/2 g butter, 2 1/2 x eggs
        Make 2 1/2 batches of dough
        Keep 2 batches of dough for step 2
        SET ASIDE 1/2 batch of dough to photograph

**Nothing is saved.** Each connection has its own recipe, and there's no sign-in. To resume later, keep the lines that `SCRIPT` lists, and send them on a new connection. The server also sends them before it hangs up, at a shutdown or after two idle hours.

## Using it
Send one command on each line, in UTF-8. A reply is any number of indented lines, and then one that begins with `OK`, `ASK`, `ERR` or `BYE`. The server greets you with an `OK`.

| Command | What it does |
|-|-|
| `INGREDIENT 250 g flour` | Lists something to buy. With no unit, as in `3 eggs`, it's bought whole. |
| `STEP action: inputs -> outputs` | Adds a step. Commas separate the foods. |
| `DONE` | Asks about whatever is unused, and goes to shot mode. |
| `SHOW slice, 2 spares` | Puts a stage or an ingredient on the chosen table. Spares are optional. With no amount, it shows one whole item, or all of anything else. |
| `DROP slice` | Takes it off that table. |
| `TABLE 2` | Chooses a table, from 1 to 20, and lists its shots. A session begins at table 1. |
| `ROUND step 1 to 1/2` | Gives a step a size, which is 1, 1/2, 1/3 or 1/4 x the recipe. `ROUND step 1 to any` removes it. |
| `PLAN` | Gives the shopping list and the cook's instructions. |
| `EDIT` | Leaves shot mode, to add to the recipe. |
| `TRACE` | Shows where each food goes in the recipe. |
| `UNDO` | Takes back the last command, along with its questions. |
| `SCRIPT` | Lists the lines that rebuild your work. You can edit them to correct an early step. |
| `HELP`, `QUIT` | Lists the commands, or closes the connection. |

### Writing a step
An input is `flour` (all of it), `100 g flour`, `2 eggs`, `1/2 batch of dough`, `1/3 of flour`, `half of flour` or `rest of flour`. Numbers look like `2`, `1.5`, `3/4`, `1 1/2` or `1½`. The units are g, kg, oz, lb, ml, l, tsp, tbsp, cup and pinch.

An output is a mixture that can be made in any amount, such as `dough` or `500 g dough`, or a count of whole items, such as `1 tart` or `3 yolks, 3 whites`. Give a count to anything that can't be made in part, or the plan for one slice will bake an eighth of a tart.

### Answering a question
You have to answer a question, or `UNDO`, before the recipe can go on.

| When | Answers |
|-|-|
| A step wants more of a food than is left. | `MORE` buys or makes enough. `SPLIT 1/2` gives this step that share, and cuts back the earlier ones. `REST` uses what's left. |
| A food is unused at `DONE`. | `DISCARD` throws it away, `SERVE` serves it with the dish, and `ADD 2` puts it into step 2. |

Served food is bought only if it's shown, so `SHOW` the cream that goes with the tart.

### Laying several tables
Tables are photographed in number order, skipping empty ones. If a `SHOW` ends with `, reuse`, after any spares, that photograph's food comes back once its table is shot, to be cooked on or shown later. Spares never come back. So if you send these lines in place of the three `SHOW` lines above, the shoot needs just one batch of dough:

    SHOW dough, reuse
    TABLE 2
    SHOW tart, reuse
    TABLE 3
    SHOW slice, 1 spare

The plan then has one shopping list, the `Batches in all`, and each table with just the steps that run for it. It cooks as little and as late as it can, so a step may run again for a later table. After each `PHOTOGRAPH`, it says what to `TAKE BACK`. Then it says to `Hold` what's left of each made food that a later table takes or shows, and to `Discard` the others.

**The server doesn't know how long food keeps.** It will hold whipped cream from table 1 to table 20, so check each `Hold` yourself.

### Giving a step a size
A mixer can't knead a sixth of a dough, so in shot mode `ROUND` can give a step a size. The plan does that step in the fewest multiples of its size that make enough and keep its items whole, or skips it if nothing needs it. Earlier steps and the shopping list grow to feed it, later steps take only what they need, and the surplus is held or discarded. A size applies on every table, and lasts through an `EDIT`, until another `ROUND` of that step replaces it. `TRACE` and `MORE` ignore it.

## The fine print
### Words and amounts
- After a number or `half`, `the` means `of the`. So `1/2 the apples` is half of them, `2 the apples` is refused, and `1/2 apple` is half an apple.
- A unit may have a full stop, as in `1/2 tsp. salt`. A word that isn't a unit begins the name of a whole item, so `1 pint cream` is one "pint cream".
- A singular is doubtful if a counted food was entered in the plural, and the recipe has more than one. After `-> 8 slices`, a step can't take just `slice`, and neither a step nor `SHOW` can take a share such as `half of slice`. Write a count or the plural instead. `SHOW slice` is one slice, and `rest of slice` is all that's left.
- A name that's typed as it was entered is never doubtful, so after `INGREDIENT 3 egg`, `egg` in a step takes all three.
- After `MORE`, shares, bare names and sizes are measured against the larger amount. Once it has made a second tart, `half of tart` is a whole one.

### Yields
- A step has a stated yield if anything that it makes has a unit, as in `butter -> 200 g melted butter`, or if it makes a count and its only input is a counted food, as in `eggs -> 3 yolks`. A `SPLIT` or `REST` that would give such a step less food is refused, so answer `MORE` or correct its amounts.
- `SPLIT` can still cut back an earlier step that feeds a stated yield. And `SPLIT` and `REST` can short a step that makes counted items from several foods, as in `apples, sugar -> 4 baked apples`.
- Yields are otherwise taken on trust, since rice gains weight. If a step melts 100 g of butter into 200 g, the plan believes it.
- `DISCARD` means surplus, which a plan doesn't make. So enter a cooking loss as an output of its step, as in `STEP Strain: custard -> 300 g smooth custard, 100 g lumps`, and discard that.

### Shots and plans
- A shot of a counted food is whole items and at most one piece, cut from a single item, and so is each spare. Pieces share an item where they fit, and `SHOW` is refused if they can't all be cut from their own total, rounded up. So `3/4 tart` can have two spares but not three, since three tarts would leave the last as loose quarters.
- A cut can't be undone, so part of a counted food can be shown only on table 1, without `reuse`. To show it anywhere else, enter the cut as a step, as in `STEP Halve: tart -> 2 tart halves`. Such a step may be given scraps, such as two quarters to make a half.
- The shopping list has food that comes back only where it ends up.
- If just one table has shots, the plan doesn't mention tables, and ignores `reuse`. An ingredient's photograph is then only on the shopping list, and gets no `SET ASIDE` line.

### Scripts
- Any answer can end with `for` and a food, as in `ADD 2 for milk`. It's then refused unless the question is about that food.
- `ADD` and `ROUND` can end with `, making` and a food, as in `ADD 1 for salt, making dough`. The line is then refused unless that step makes that food, and the `ERR` names the step that does, if any.
- `SCRIPT` always writes those endings, with the step's first output, so editing a script can't move a line to another food or step.
- If a script is sent again on its old connection, its shots are added to whichever table is chosen.

### Limits
- A recipe has up to 300 foods and 100 steps, and a shot has up to 1,000 spares.
- A step takes up to 30 foods. An `ADD` that would give it another is refused, and the question stays open.
- A name has up to 80 bytes, a line 2,000 and a script 500,000.
- `UNDO` goes back 20 commands.
- An amount whose fraction won't fit in 64-bit numbers is refused, and never rounded. Many weighed mixtures can make a plan's fractions too long, and `ROUND` on their steps may help.

## What's proved
`stet prove` checks these, for any amounts that the server works out.

**The books**
- Arithmetic is exact, and a food goes only to steps after the one that makes it.
- In a recipe, a shopping list or a plan of one table, a food's portions and what's left add up to exactly its total, and no place gets two portions.

**Plans**
- There's enough of every food for each step, photograph and spare. Only a `reuse` photograph is given back for a later table.
- By each table, each step has been done the fewest times that make enough, keep its items whole and fit its size. No table does a step in anything but a multiple of its size.
- An ingredient is bought in the least amount that gets through the shoot. For a whole item, that's rounded up, once.
- With one table, each step and shot gets just its amount, and the rest is discarded. Less than one item of a counted food is discarded, unless its step has a size or makes something else too.
- With several, exactly what's left of each made food is held if a later table takes or shows it, and is otherwise discarded.

**The dialogue**
- A step gets a question if, and only if, it wants more of a food than is left. Shot mode is closed until no food is unused.
- `MORE` keeps every step's proportions, and adds the least that will do. `SPLIT` shrinks a food's earlier portions in one proportion, and no more than it has to.
- No answer takes food from a step with a stated yield, or gives a new one less than it asked for.
- A line with `for` is accepted only while the question is about that food, and one with `making` only if its step makes that food.
- The singular of a counted food that was entered in the plural is at most one item if it has no amount, and a share of it is at most that share of one.
- Every shot of a counted food can be cut, with its spares, without joining scraps, and the check for that refuses none that can. That doesn't cover a cut that's entered as a step. Part of a counted food is shown only on table 1, without `reuse`.
- No step takes more than 30 foods. `ROUND` changes only the sizes, and nothing else but `UNDO` changes them. A refused command changes nothing.

The proofs don't say that a good line is accepted, that a plan is found, or that a step's inputs can really make its yield. Four facts that they rely on are checked as the server runs: a new food's amount is more than 0, a step's count of items is whole, a `SPLIT` share is less than 1, and a table's leftover isn't negative.

## What's only tested
- Reading a line is only tested. That includes its numbers, shares, units, names and plurals.
- Passing a command to the proved code is only tested. That includes which food a question is about, which step `ADD` and `ROUND` act on, which steps have a stated yield, what `DONE` serves, and that `PLAN` gets the shots and sizes that were typed.
- Wording a reply is only tested. That includes `SCRIPT`, the order of a plan's lines and, with several tables, the amounts in `Take`, `Make`, `SET ASIDE` and `TAKE BACK`.
- It's only tested that shots on later tables find whole items and not scraps, and that `PLAN` fits in a connection's memory.

`stet test --scripts` runs worked examples, compares random dialogues with a plain model, edits random scripts, and has model cooks follow the printed lines of random plans. It also sends the largest recipes and shoots to the built server.

## The code
It's all in src/. This table follows a line from the network to its reply.

| Modules | Their job |
|-|-|
| `main`, `talk` | They listen, and handle each connection. |
| `session` | It keeps one stylist's history, for `UNDO` and `SCRIPT`. |
| `command`, `mention` | They parse a line, and `command` also writes a script's lines. |
| `dialogue` | It carries out a command, with a part each for entering, questions and shots. |
| `recipe`, `food`, `shortage` | They trace food forward, and `shortage` says when `REST` and `SPLIT` are allowed. |
| `shot_list`, `step_size` | They define shots, tables, what can be cut, and a step's size. |
| `one_table`, `several_tables`, `scaling` | The first two make the plans, and `scaling` works backward for them and for `MORE`. |
| `cook_sheet`, `questions`, `describe`, `reply` | They put plans, questions and recipes into words. |
| `stock`, `fraction`, `measure` | They keep exact books, in each food's unit. |

`exact`, `demand`, `recipe_rules` and `several_tables_rules` define words that the claims use, and src/proofs/ has most of the lemmas. AGENTS.md says where each kind of test goes, and NOTES.md has the other rules.
