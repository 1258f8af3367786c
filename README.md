# Condominium vote thresholds

This command counts the votes at a condominium's meeting, exactly and under the bylaws that you supply. It says whether each motion passes, and by what margin each threshold was met or missed. It also runs the board's older count, legacy/condo_count.py, on the same ballots, and says why the two disagree wherever they do.

An owner may sign a *proxy*, which is a form that lets somebody else vote for the unit. The holder of a proxy that the bylaws accept is the unit's *stand-in*. A stand-in's ballot counts only if none of the unit's owners casts one.

Read [what can go wrong](#what-can-go-wrong) before you rely on a count.

## Running a count
To build the program you need Stet, Python 3.11 or later and a C compiler. If you move the program, keep the folder main.foreign beside it. These commands build it and count the sample meeting, from its owner roll, its bylaws and the meeting's folder:

    stet build
    tmp/main sample/roll.csv sample/bylaws.json sample/meeting

The [report](sample/report.txt) begins with each motion's outcome under both counts:

    Meeting of 2026-11-18: 9 units, with shares that total 100

    Motion  Title                       Exact count  Older count  Turns on
    1       Ban short-term rentals      fails        passes       rounding
    2       Levy for the roof           fails        passes       abstentions
    3       Change the manager          fails        passes       a wrongly counted proxy
    4       Enclose the West balconies  passes       passes
    5       Remove the treasurer        fails        fails
    6       Repaint the lobbies         no quorum    passes       a wrongly counted proxy

Then, for each motion, it gives the tally, each threshold's margin in shares or units, and any ballots that were set aside. These are motion 1's thresholds:

              Needs                        Has           Exact margin    Older count
    Quorum    more than 1/2 of all shares  90.55 of 100  met by 40.55    met at 90.6%
    Approval  at least 2/3 of all shares   66.65 of 100  missed by 1/60  met at 66.7%
    Approval  more than 1/2 of all units   6 of 9        met by 1.5      met at 66.7%

The exit code is 0 for a report, 1 if a file is wrong or the report can't be written, and 2 for a wrong command line.

## What the older count gets wrong
The older module still reads the owner roll, but its count never decides a motion. It makes six mistakes.

| The report says | What the older count does |
|-|-|
| rounding | It rounds each figure and threshold to a tenth of a percent, so 66.65% meets two thirds. |
| abstentions | It counts them toward a quorum and leaves them out of those present for an approval, whatever the bylaws say. |
| a wrongly counted proxy | It takes any proxy on file, even a bad one, and counts it even if the owner voted too. |
| joint owners who disagree | It lets the first ballot from any of a unit's owners stand for the unit. |
| suspended units | It counts as though nobody owed anything. |
| the casting vote | It counts as though the chair had cast no vote. |

A motion *turns on* a mistake if making just that mistake gives the older count's outcome. "A together with B" means that it takes both, and "A, or B" that either is enough. "Offset by another mistake" means that the counts agree only because mistakes cancel out.

## The files
The folder sample/ has an example of each file.

No CSV cell may hold a line break, even in the header or a column that isn't used, so an address has to be on one line. Otherwise two stray quotes, such as ditto marks, would swallow the rows between them. Windows line endings between rows are fine.

**The roll** is CSV, with the columns `unit`, `building`, `share` and `owners`. Semicolons separate joint owners. Shares needn't total 100, so floor areas will do, and three equal thirds can be written as 1, 1 and 1.

**The bylaws** are JSON.

| Field | Value |
|-|-|
| `quorum` | Rules that must all be met. Each has `count` (`shares` or `units`) and `needs` (such as `at least 2/3` or `more than 50%`). |
| `abstentions_count_for_quorum` | `true` or `false` |
| `joint_owners` | `unanimous`, `majority` or `first_named` (on the roll), among the owners who cast a ballot |
| `proxies` | `signed_by` (`any_owner` or `all_owners`), `held_by` (`anyone` or `owners`), and optionally `valid_days` and `max_per_holder` |
| `kinds` | For each kind of motion, rules that must all be met. Each has `count`, `needs` and `of`, which is `cast` (yes and no), `present` (abstentions too) or `roll` (absent units too). With `"in_each_building": true`, each affected building has to meet it separately. |
| `arrears` | Optional. When a unit loses its vote, as [below](#units-in-arrears). |
| `casting_vote` | Optional, and `false` if left out. With `true`, the chair may [break a tie](#ties). |
| `buildings` | Optional. Exactly the roll's buildings, each once, in any order and spelled exactly as there, such as `["East", "West"]`. |
| `total_shares` | Optional. Exactly what the roll's shares add up to, in quotes and written as a share is, such as `"100"`. |

The count stops if the roll disagrees with `buildings` or `total_shares`.

**The meeting** is a folder with three files, and arrears.csv too if the bylaws have a rule on arrears.
- agenda.json has the `date` and the `motions`. Each has an `id`, a `title`, a `kind`, and optionally the `buildings` that it affects, which are otherwise all of them, and the chair's `casting_vote`.
- ballots.csv has `motion`, `unit`, `voter` and `choice` (`yes`, `no` or `abstain`). A voter may be several names with semicolons, which is one ballot from each, in that order. Blank and repeated names are skipped, but one must be left.
- proxies.csv has `unit`, `holder` (one name, so a semicolon stops the count), `signed_by` (names, with semicolons), and the dates `signed` and `revoked` (blank if it wasn't). With no proxies, keep just the header.

A revocation may be on a row of its own. Rows with the same unit, holder and signing date share the earliest revocation that any of them gives, whatever their order or signers. A row with another signing date is another proxy.

### Ballots that don't count
A ballot that isn't its unit's vote is set aside, and the report lists it with the reason.

A *stranger* to a unit neither owns it nor holds any proxy filed for it, good or refused. If a stand-in's ballot would be a unit's vote, and a stranger also cast one for that unit on that motion, the count stops, since the stranger may be an owner whose name was mistyped. The error gives the first such ballot in the file. Anywhere else, a stranger's ballot is only set aside.

### Names and ids
Case, spaces and the style of a hyphen or an apostrophe never count in a name, so "Grace DeLuca" is "Grace De Luca". A roll is refused if two of its units or buildings match in that way, as "E 5" and "E5" do.

Spaces of any kind before or after the id of a unit, building or motion are ignored in every file, and aren't printed. Ids otherwise match exactly.

## Units in arrears
The bylaws may take the vote from a unit that's behind on its charges. Only `exempt_kinds` is optional.

    "arrears": {"days_late": 60, "more_than": "500", "reduce_quorum": false,
                "reduce_approval": true, "exempt_kinds": ["amendment"]}

The meeting's folder then needs a ledger, arrears.csv, with `unit`, `amount`, and the dates `due` and `paid` (blank if unpaid). If nobody owes anything, keep just the header. A rule without a ledger stops the count, and so does a ledger without a rule.

    unit,amount,due,paid
    W1,1250.5,2026-06-01,

Each row is one charge. Write a partly paid charge as two rows with the same `due`: the part that was paid, with its date, and the rest, with `paid` blank. Money has at most two decimal places, and is below a billion. An amount is above 0, and `more_than` may be 0.

A charge is *overdue* if it fell due at least `days_late` days before the meeting, and wasn't paid on or before the meeting's day. A unit is *suspended* if its overdue charges add up to more than `more_than`. Its owners may still vote their other units and hold proxies.

A motion of an exempt kind is counted as though nobody owed anything. On any other:
- A suspended unit has no vote, doesn't abstain, and doesn't help to make a quorum. Every ballot for it is set aside, so a stranger's doesn't stop the count.
- With `reduce_quorum`, suspended units leave the total that a quorum is measured against. With `reduce_approval`, they leave the total of each approval that's measured against the roll, in each building too. The report calls what's left "eligible".

This command counts a sample meeting that has a unit in arrears:

    tmp/main sample/arrears/roll.csv sample/arrears/bylaws.json sample/arrears/meeting

Its [report](sample/arrears/report.txt) lists the suspended units after the summary, and gives them a column in the tally:

    Motion  Title                  Exact count  Older count  Turns on
    1       Enclose the balconies  passes       fails        suspended units
    2       Ban short rentals      passes       passes

    Suspended  Share  Overdue
    Unit W1    25     1250.50

    Motion 1, Enclose the balconies (alteration): passes
                 Yes  No  Abstain  Absent  Suspended
      By shares  55   10  0        10      25
      By units   3    1   0        1       1

## Ties
If the bylaws give `"casting_vote": true`, a motion on the agenda may give the chair's vote as `"yes"` or `"no"`. Any other word stops the count, and so does a casting vote that the bylaws don't allow.

    {"id": "1", "title": "Paint the hall", "kind": "ordinary", "casting_vote": "yes"}

A motion is *tied* if its kind needs more than one half across the whole association, and yes and no each have exactly half of the total that this is measured against. A total of 0 is no tie. Nor is a level vote in one building's approval, or under "at least 1/2".

A tied motion passes on the chair's yes, and fails on a no or with no casting vote. On any other motion the casting vote decides nothing. A tied motion still needs its quorum, and each approval that isn't tied. The casting vote has no share and belongs to no unit, so no figure includes it:

              Needs                          Has        Exact margin                   Older count
    Quorum    more than 1/2 of all shares    90 of 100  met by 40                      met at 90.0%
    Approval  more than 1/2 of units voting  2 of 4     tied, met by the casting vote  missed at 50.0%

## What can go wrong
The program can't tell these slips from what was meant, and each of them can decide a motion.

**The tellers must read the list of ballots that were set aside,** since a lost ballot shows nowhere else.
- A misspelled owner's ballot is taken for a stranger's. Unless that stops the count, the ballot is set aside and lost.
- So is an owner's ballot that's typed under the wrong unit. With W3 for W2 on Iris Novak's no, her ballot is set aside and listed, her stand-in's yes counts, and the sample's motion 3 passes.

**Spell each person's name one way, and no two people's alike.**
- Full stops and look-alike letters count in a name. "J. R. Smith" isn't "J R Smith", and "Ștefan" isn't "Ştefan".
- A holder whose name is spelled in two ways can exceed the limit on proxies with no warning.
- A later proxy with a misspelled signer replaces nothing, so the earlier one stays in force.
- Two owners of one name are one person, so add "Jr" or the like to tell them apart.

**Give `buildings` and `total_shares` in the bylaws,** or these slips on the roll go unnoticed.
- "Wset" for "West" makes another building, and "E-5" beside "E5" makes another unit.
- A share of "1.250" is one and a quarter, even if it was meant as 1250.

**Check the rows of each file.**
- Row order settles proxies that were signed on one day. The one further down the file is the later.
- Two identical rows in the ledger are two charges, so a charge that's entered twice can take a unit's vote.
- A file that's cut short can look complete.

## What's proved
Stet's prover shows that the rules below hold for every input. The proofs start from the roll, bylaws, agenda, proxies, ballots and ledger as they were read, and end at the results, before they're worded as a report. They say what's true of a count that finishes, and not that it will finish.

**They don't prove who is who.** Matching names is only tested, and two spellings that don't match are two people in every rule below.

### Each unit's vote
- Each motion is counted once, and each unit on the roll is in its count once, with its own share. Yes, no, abstain, absent and suspended add up to the whole roll, by shares and by units.
- Only a unit's own ballots, its stand-in and its charges decide its vote. Its yes or no is always on a ballot from one of its owners or its stand-in.
- Unless a unit is suspended, an owner's ballot overrides any proxy. It's the unit's vote unless another of its owners cast a different one. Then the bylaws' rule for joint owners decides, and the unit abstains if that settles nothing. If no owner cast a ballot, the stand-in's counts.

### Stand-ins and strangers
- Somebody is a unit's stand-in exactly when they hold a proxy for it that's signed by the owners whom the bylaws require, isn't postdated, replaced or expired, isn't revoked on any of its rows by the meeting's day, and is within the limits on who may hold proxies and how many.
- No report counts a stand-in's ballot for a unit that also has a stranger's ballot on that motion, and the check for strangers stops no other count.

### Arrears
- A unit loses its vote exactly when its overdue charges exceed the bylaws' amount and the motion isn't exempt. One that has paid all that was due by the meeting never does.
- No ballot for a unit that has lost its vote changes any unit's vote, an exact figure or the exact outcome.

### Thresholds and outcomes
- A motion is checked against each threshold that applies to it, and no other. The figures and the margin are exact, and suspended units leave a total just where the bylaws say so.
- The figures alone decide whether a threshold is met, unless it's tied and the chair gave a casting vote. Exactly two thirds meets "at least 2/3" and fails "more than 2/3".
- More support out of the same total never turns a threshold that was met into a miss. Less opposition can, by undoing a tie that the chair's yes would have decided.
- A motion passes exactly when it has a quorum and every approval that its rules ask for. If it needs the buildings' approval, it can't pass without a yes in each affected building.
- Nothing that the older count answers can change a unit's vote, an exact margin or the exact outcome.

### The casting vote
- It's never added to a tally, to the votes that count toward a threshold, or to the total that they're measured against.
- It changes the exact outcome only of a tied motion, which passes only on the chair's yes.
- The chair can't defeat a motion that would otherwise pass. Nor can the chair pass one that needs half or more of the association's shares or units, if fewer of them voted yes than no.

### Before and after the count
- In a roll that's accepted, each row that Python read is one unit, with that row's building and share. No two units or buildings are spelled so alike that they'd match as names, as "West" and "west" would.
- No report is printed from a roll that disagrees with the buildings or the total that the bylaws give, and that check stops no roll that agrees.
- In an agenda that's accepted, each item is one motion, with its kind's rules, the buildings that it affects and its own casting vote. None has a casting vote unless the bylaws allow it.
- A count succeeds only if its whole report was printed. The exit code that says so is only tested.

## What's checked on every run
The program stops with no report if either of these is false.
- A motion affects at least one building. The proof about the buildings' approval relies on this.
- An outcome that differs from the older count's has some explanation. So a change to the older count's rules needs a matching change in src/causes.stet, and in test/model.py.

## What's only tested
- Reading the files is only tested, and nothing proves that a good file is accepted. That includes matching names and ids, taking a ballot in several names as one from each, refusing a line break in a cell, reading a threshold, an amount of money or a casting vote, stopping if the ledger or its rule is missing, and giving each unit its owners and each motion its ballots.
- So is the report's wording. That includes each margin's digits, which column an outcome or a figure goes in, the table of suspended units and where it says "eligible" or "tied".
- So are the Python code, and what a motion turns on.
- So are the list of ballots that were set aside, and the reason given for each.
- So is which stranger's ballot, or which disagreement between the roll and the bylaws, an error names.

## Running the proofs and tests
    stet prove --thorough
    stet test --thorough --scripts

A module's tests are beside it in src/. Those of the whole command are in src/main.tests and src/command/, where support.tests says how to describe a meeting.

The scripts in test/ run the built program. Four of them draw random meetings, and compare the whole report, or the ballot that stops the count, with the independent model in test/model.py. Of those, small.py draws small meetings, large.py draws one of 20,000 units, arrears.py draws up to 5,000 units with a ledger, and ties.py draws close meetings with casting votes. Another, growth.py, checks that the time grows in step with the numbers of buildings, motions, proxies and charges.
