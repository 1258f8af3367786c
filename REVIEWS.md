# Reviews

## 2027-01-08, at 4f44b7a

### What was tried
All of it ran through the built program.
- Ties: each kind of total, "2/4" and "50.0%", two tied thresholds, no quorum, one building, everyone abstaining or suspended, and shares that total four billion. Wrong, repeated and disallowed casting votes.
- 15,000 close motions in 600 random meetings, against a new model. Both outcomes and what each motion turns on always agreed, and nothing panicked.
- Odd thresholds, shares, amounts, dates, titles and names. Each CSV file with a byte order mark, other line endings, repeated columns, its content twice, or cut short. Links, a piped roll and a full disk.
- Size: 15,000 units with 20 motions took 19 s, and 20,000 units in 5,000 buildings with 5 motions took 24 s.

No bug turned up in the arithmetic, the casting vote or the rule on arrears.

### Bugs
NOTES.md says that "names match whatever their case, spacing, invisible characters and style of hyphen or apostrophe". Both bugs break that rule, and change an exact outcome.

**1. A name doesn't match if a space is left out.**
- Input: the sample's bylaws with `"max_per_holder": 1`, and one ordinary motion on 2026-11-18. Drop `buildings`. The roll has A (30, Ann), B (30, Bo) and C (40, Cy). Ann's proxy, signed on 2026-11-01, names `J. R. Smith`, and Bo's, signed a day later, names `J.R. Smith`. He votes yes for A and B, spelled as on each proxy, and Cy votes no.
- Right answer: it fails, 30 to 40, since he's over the limit for B. That's the report when both are spelled alike.
- The program: it passes, 60 to 40, with **no warning and nothing set aside**.
- An owner's ballot is lost the same way. In the sample, rename Grace Liu to `G. M. Liu` everywhere, but write `G.M. Liu` on her no to motion 3. It should still fail, 33.55 to 35.6. It passes, and her ballot is listed as "not an owner of the unit". `Grace De Luca` with `Grace DeLuca`, and `山田　太郎` with `山田太郎`, do the same.
- README.md does say that "E 5" and "E5" are two units, so this may be deliberate. If so, it's the rule in NOTES.md that's wrong.

**2. Some styles of apostrophe don't match.**
- Input: in the sample, rename Grace Liu to `Grace Keʻala` (with U+02BB) everywhere, but type a plain `'` on her no to motion 3.
- Right answer: motion 3 fails, as it does with the lookalikes `‘` and `ʼ`, which match `'`.
- The program: it passes, and her ballot is listed as "not an owner of the unit". `O'Neil` with the full-width `＇` (U+FF07) or the prime `′` (U+2032) does the same. `‛` (U+201B) doesn't match either, nor does the minus sign `−` (U+2212) match a hyphen.

### For the owner to decide
Each of these follows the written rules, but could hurt somebody. Each was tried.
1. **An opponent can defeat a motion by not voting.** Four equal units need more than 1/2 of the roll, and the chair casts yes. With 2 yes and 2 no, it passes. With 2 yes, 1 no and 1 absent, it fails, since that's no tie. An abstention does the same under `present`. Should the chair also decide when yes has exactly half, and no has less?
2. **The chair's yes doesn't pass every tied motion,** though the ticket says it does. This is the open question in NOTES.md. With no quorum, the report still says "tied, met by the casting vote". If the only building's approval is needed too, the same level vote is met for the association and missed for the building, so the motion fails.
3. **Under "at least 1/2", a level vote passes over the chair's no.** The report never mentions a casting vote that decided nothing, so the secretary isn't told that it was ignored.
4. **A misspelled holder escapes the limit on proxies, with no warning.** Use `J. R. Smyth` in bug 1. Unlike a misspelled owner's ballot, this is on no list.
5. **A revocation on a row of its own is ignored if it's above the original.** In the sample, remove Iris Novak's ballot on motion 3, and add `W2,Sam Ortiz,Iris Novak,2026-10-20,2026-11-10` above her proxy. Sam's yes counts, with no warning. Below it, his ballot is set aside as revoked.
6. **A charge that's entered twice can take a unit's vote.** In sample/arrears, one row of 300 leaves W1 its vote and motion 1 fails. With that row twice, it passes. Only the overdue sum shows it.
7. **A file that's cut short can go unnoticed.** If ballots.csv ends early, at the end of a row, the sample's motions 3 to 6 get "no quorum". A ledger that ends just before a `paid` date suspends a unit that has paid.
8. **A misspelled owner's ballot, or one under the wrong unit, is only listed.** `Grace Lui`, or W3 for W2 on Iris Novak's no, passes the sample's motion 3, and the summary gives no hint. README.md warns of both.
9. **Without `buildings` and `total_shares`, a slip on the roll counts.** "Wset" for W2's building defeats the sample's motion 4, and "E 5" adds a tenth unit. README.md warns of both.

## 2027-01-08, second review, at d929db8

The program hasn't changed since the review above, whose two bugs are still open.

### What was tried
All of it ran through the built program.
- The printed margins: 62,000 of them in 2,000 random meetings, against exact fractions. Shares ran from a billionth to four billion, and thresholds had denominators up to 2^63 - 1. All agreed, and nothing panicked.
- 1,000 new layouts of the samples' CSV files, with shuffled and extra columns, quotes, padding and blank rows. 974 gave the same report. The rest were refused for two columns that were both named by the same blank space.
- Revoked, replaced and same-day proxies, namesakes, joint owners, Unicode spaces in ids, names in other scripts, other encodings, nulls in JSON and an empty agenda.
- The Python side: a moved or linked program, Python's environment variables, a csv.py in the working folder, and 24 runs at once. Swapped operands, and one meeting inside another.
- Size: 15,000 units with 20 motions, proxies, arrears and casting votes took 17 s, and 200,000 units with one motion took 7 s. 2,000 motions, or 8,000 owners of one unit, took about 1 s.

No new bug turned up that changes an outcome. The one below only stops a count that should finish.

### Bugs
**1. An id that ends in a no-break space doesn't match itself.**
- Input: in the sample, put U+00A0 after `E5` in both roll.csv and ballots.csv, as when it's pasted from a web page and then copied between sheets.
- Right answer: the sample's report, since NOTES.md says that ids match exactly, and these are the same byte for byte. That's the report with a plain space in both files, or with U+00A0 on the roll alone.
- The program: it stops, with `ballots.csv: line 7: unit E5  isn't on the roll`. The unit is there, and copying it from the roll again doesn't help. U+3000 does the same.
- So does a building. With U+00A0 after every `West` on the roll, in the bylaws and on the agenda, it says `building West isn't listed in bylaws.json`.

### For the owner to decide
Each of these follows the written rules, but could hurt somebody. Each was tried, on an ordinary motion under the sample's bylaws without `buildings` and `total_shares`, unless it names the sample's own meeting.
1. **A slip in `signed_by` leaves a withdrawn proxy in force, with no warning.** A (45, Ann) has the proxy `A,Sam,Ann,2026-11-01,`. Sam votes yes, B (35) no and C (20) yes. With `A,Sam,Ann,2026-11-01,2026-11-10` below that row, the motion fails, 20 to 35. If the second row says `Anne`, or nobody, it passes, 65 to 35, and **nothing is listed**. The same happens if only one of two joint owners is on that row, or if `Anne` signs a later proxy to somebody who doesn't vote. Should the report list every proxy row that never took effect?
2. **A share of `1.250` is read as one and a quarter.** README.md says that floor areas will do, and money that's written this way is refused as ambiguous. With A (`1.250`) voting no and B (`980`) yes, the motion passes, and with `1250` it fails. `total_shares` would catch it.
3. **The order of proxies.csv can decide a motion.** With `"max_per_holder": 1`, Sam holds A (45) and B (15), both signed on one day, and votes yes for each. C (40) votes no. It passes with A's row first, and fails with B's. The refused ballot is listed, but not that sorting the file would change it.
4. **A proxy for one's own unit uses up the limit.** With a limit of 1, Ann holds a proxy for A (30), which she owns with Al, and a later one for B (30). She votes yes for both, and C (40) votes no. It fails, since B's is refused. Without the proxy for A, which she doesn't need, it passes.
5. **Two owners of one name are one person.** If the roll has `John Smith; John Smith` for a father and son, one signature meets `all_owners`, with no warning. With `Jr` on one of them, the proxy is refused.
6. **A ballot in both joint owners' names is a stranger's.** In the sample, write E4's no on motion 3 as `Elin Berg; Farid Haddad`, just as the roll has it. It's listed as "not an owner of the unit", and the motion passes.
7. **More spellings look alike and don't match,** which may matter to whoever fixes the first review's bugs: `Ștefan` (U+0218) and `Ştefan` (U+015E), full-width letters and plain ones, and a name with U+2800 or U+FFFC after it, which often show as blank. On Grace Liu's no, each passes the sample's motion 3, and her ballot is listed.
