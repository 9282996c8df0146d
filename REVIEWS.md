# Reviews

## 2027-01-07: the whole game, as of "Say what's proved and tested about reminting"
**No bug found.**

What I tried, all through the built game:
- The ticket's six cases, and `remint` after paying, melting, proclaiming, building and recalling.
- 17,660 random reigns (150,000 years), against a second model that I wrote from NOTES.md and the code. They agreed on which orders were obeyed, the treasury, the bullion, every cell of every account's table, prices, anger and the score. 3,840 of the kings survived, and 13 of those finished the spire.
- Over 600,000 more reigns, steered toward huge counts of coins, to cause a crash or push an account past 80 columns. Neither happened.
- Odd text: capitals, tabs, CR LF, NUL, stray commas and points, amounts around 2^56 and 2^64, bad seeds, closed input, and the game piped into itself.
- A year of a million orders (5 s), and one line of 100 MB (27 s).

### For the owner to decide
None of these breaks a written rule, but each could cost a player something.
1. **Paying out one new penny makes a slip at the mint final.** After `mint 24` and `pay 1`, `remint 12` is refused. The king can't choose to pay in older coins, so one who learns from `pay` that his pennies won't cover the wages is usually too late. This is the open question in NOTES.md.
2. **A bare number names an issue.** After `melt all` and `mint 18`, `melt 1` melts all 1,733 pennies of y1, and not one penny. In year 1, `melt 0` melts all 900 old ones. An older issue can't be struck again, and neither `help` nor README.md says that the `y` may be left out.
3. **`quit` or the end of input loses the reign at once.** Nothing is saved and nothing is asked, so one stray Ctrl-D ends it. Only the seed and the same orders bring it back.

## 2027-01-07: the wording and strong play, as of "Say more exactly, and more plainly, what's proved"
**No bug found.**

The review above checked the realm's numbers in random play. This one looked at what the player is told, and at play that tries to win. All of it went through the built game:
- 29,700 reigns (225,000 years) in which the printed sentences were checked against each other, with no model. That covered the figures in answers and refusals, `look`, `coins`, `follow`, `account` after later orders, the remarks and offerings under the account, the causes of anger and the epitaph. 6,636 kings survived, and all nine names and all four disasters came up.
- Taking a refusal's advice, by replaying the reign. "Only bullion for N", "silver for only N" and a recall's "another N grains" were exact, and `mint` pointed to `remint` just when that worked.
- A search of 585,000 reigns for the highest score, to find loopholes. The best was 98.
- Play at a real terminal, with Backspace, an arrow key, and Ctrl-C or Ctrl-D in mid-line. Also a byte order mark, bad UTF-8, wide digits, a folder as input, a full disk as output, and replaying a reign from the number that it printed.

### For the owner to decide
None of these breaks a written rule. The three above still stand.
1. **A king hardly needs to cheat.** Each year type `melt all`, `mint 24`, `pay`, `repair`, and from year 4 `build`, but put `repair` before `pay` in years 1 and 2. That survives 166 of the seeds 0 to 199, and scores up to 92, without one bad penny. The test "plain honesty loses the roof" suggests that honesty was meant to be harder.
2. **Crying down a coin that nobody holds buys points and a good name.** With `--seed 29`, play `melt all`, `mint 16`, `pay`, `repair` for 14 years, and in year 15 only `melt all`, `mint 24`, `proclaim y15 0.5`. The proclamation angers nobody, and no y15 leaves the chest. Yet he's Osric the Sterling, who leaves 21.8 grains and gets 36 of 40 for the coin. A fifteenth year like the others gives 16.1 and 26.
3. **`build` alone can stop a course short,** though `help` says that it does as much as you can. With `--seed 29`, type `mint 21`, `proclaim y1 1.5`, `pay`, `repair`, `next`, `mint 7 55`, `melt y1 256`, `melt old 762`. `build` lays two courses, and a second `build` lays the third. It's as README.md says, since `build 3` is refused for want of change. It never came up in random play.
4. **A recall understates what was kept back.** After README.md's first year, `mint 12 0`, `recall old` says that another 1,773 pennies can't be found. That leaves out the 1,394 that were buried already, so 3,167 are really still at home.
