# How the code is laid out

README.md says what the program does, and NOTES.md has the rest of its rules. This page is for
someone who is about to change it.

A spool's record is worked out along two separate paths. Its **times, stays and sensor figures** come
from tracing it *backward* from its outlet, in whole microseconds. Its **findings** come from marking
the material that had a problem, and following that *forward* to the outlet, in exact fractions.
Neither path uses the other's answers. Both rest on the meters, which say how much has flowed through
each stage by each moment.

## Words
- A **mistake** is something wrong with an input file. A **problem** is something wrong with
  material, such as `high` or `long_stay`. A **mark** is all the material in a stream that has one
  problem at one sensor or stage, and a **finding** is an unbroken length of that on a spool, in grams.
- A **tick** is a microsecond, and a `Span` is a range of ticks.
- A stage's **stream** is all that goes through it. A **position** in it is the mass that went by
  before. The **bit** at a whole position is the material from there to the next, and a gram has
  3,600,000,000,000 of them.
- A **feed** is the stage that a **branch** is fed from. A **chain** is a series of stages that all
  have the same flow, and a spool's **origin** in one is how it left the chain's last stage.

Six types describe some of the material. The first four say *where* it is in a stream, and are used
for findings. The last two say *when* it passed, and are used for tracing.

| Type | What it is | How it differs |
|-|-|-|
| `Interval` | a range of whole numbers, which are bits or grams | It has no fractions, and always has a length |
| `Point` | an exact place in a stream: a bit, and a fraction of the way into it | The code computes these, since a split scales a position by the ratio of two rates |
| `Piece` | the material from one `Point` up to another | It's an `Interval` with exact ends. It may have no length, and is then the material at one point |
| `Spot` | the material at one exact place | It's only in claims, where it stands for any material at all, as in "every spot that had the problem is in a piece" |
| `Portion` | a mass of one spool, and the `Span` in which it passed one inlet or outlet | It has no position, since above a split it's mixed with other outlets' material |
| `Passage` | a mass of one spool, with a `Span` for entering a stage and one for leaving | It's a `Portion` at both ends of a stage. A `Crossing` has all of a spool's passages for one stage |

## Modules
Each is in src/. A file whose name ends in `_rules` has the terms that its module's claims use, and
one that ends in `_lemmas` has steps in their proofs. Neither is built into the program.

| Module | What it does |
|-|-|
| main | Reads the options, opens the files, and chooses the exit code |
| units | Defines ticks, rates, masses and spans, and rounds times and percentages |
| **Reading** | |
| mistake | Holds a mistake's message and its line number |
| line | Reads the line file: its stages, sensors and limits |
| rows | Reads any CSV log a row at a time, and refuses a damaged one |
| timeline | Sorts logged values, and refuses two that disagree |
| flow_log | Reads the outlets' rates |
| silences | Refuses a flow log that's silent for too long |
| windings | Reads the spools' winding times, and cuts them to the flow log's period |
| readings | Collects the sensors' readings from any number of files |
| series | Says what one sensor read at each moment, and where its gaps are |
| history | Holds all that the files say |
| warnings | Describes what may be a mistake, such as a late outlet, but doesn't stop the run |
| **Flow** | |
| meter | Converts between times and positions in one stage's stream |
| flows | Builds a meter for every stage from the outlets' rates |
| feeds | Compares a feed's flow with a branch's, and says when they're the same |
| ledger | Divides what left an outlet into spools and waste, and weighs them |
| **Tracing backward** | |
| trace | Follows a spool back through each stage. trace_order proves that spools keep their order, and trace_own that the times are the spool's own |
| stays | Turns a crossing into a stage's times and stays |
| exposure | Says how much of a spool was at a sensor at each moment |
| conditions | Turns that into the sensor's average, extremes and gaps |
| **Following problems forward** | |
| intervals | Joins and counts intervals |
| pieces | Scales points, and cuts and joins pieces |
| marks | Defines the problems, and a mark |
| sensor_limits | Marks what broke a sensor's limits or met a gap, and applies its grace |
| stay_limits | Marks what broke a stage's limits on its stay |
| marked_line | Holds every stage's marks, and carries them through the splits to an outlet |
| quality | Turns a spool's marks into its findings and its verdict |
| spool_quality | Gets one spool's marks from the marked line, and has them judged |
| **Writing** | |
| assembly | Puts each record together, and passes them on in order |
| records | Defines the records, and writes them as JSON |
| report | Writes them as text for a person |

## Tests
- A module's own tests are beside it, in x.tests. samples.tests has the helpers that they share.
- src/command/ runs the whole command on a simulated machine, with a file for each subject.
  inputs.tests sets up every run, and has the plants that most tests start from. The outputs that are
  compared byte for byte are in test/expected/.
- assembly.tests compares every record with model.tests, in which material flows forward.
  model_files.tests writes that model's plants as input files.
- The scripts in test/ run the built program. large.py, sensors.py and stages.py time it, with
  harness.py. exact.py and ties.py compare its findings with exact_model.py. run.sh tries a pipe and
  a full disk.

The spec functions, model.tests and exact_model.py look like copies of the code in places, and of each
other. Keep them separate, or one slip would change both an answer and its check.
