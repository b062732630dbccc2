# Reviews

## 2027-01-08, at 5b535e8
One bug, in what's said about a plate at the lid. None was found in keeping progress.

### Bug: a muon from the sky is said to have begun in a plate that reaches the lid
**Input.** Drag the lead to the top of the box, level, with its middle 2 mm under the lid. Press Shower, wait a second, and press Quiz me, answering each question, until it traces a muon that comes down from the lead. Answer Muon.

**What it did.** The Plate line reads "Ends at lead". The verdict says "It began in the lead." and then, on its next line, "A cosmic ray made it high in the air, and it came straight through the roof."

**The right answer.** No "Ends at lead", and nothing about beginning there. README.md keeps that line for a particle that "stopped in the plate or began there", and this muon came from outside and went on past the lead. The ticket that added the line (dd3f016) says that the notebook must never say that a trail ends at a plate "unless its particle really did". No point shows above the lead, so it isn't "Through" either, and there should be no Plate line.

**How often.** The plate needn't lie along the lid. It's enough that one end pokes through, and the hint for Anderson's photograph sends her "near the lid". These are showers, out of 100 for each row, in which some muon made a question and had this line. The first and third rows were also seen on the built page.

| The lead's middle, under the lid | Tilt | Showers |
|-|-|-|
| 1 mm, or 2.5 mm | level | 99, 97 |
| 4 mm, clear of the lid | level | 0 |
| 10 mm | 17° | 50 |
| 30 mm | 46° | 21 |
| 40 mm | upright | 18 |

### For the owner to decide
Each of these was seen, and none is counted as a bug.
- **A phone never shows what a source gives off.** In a window 640 pixels wide or less, the bench's notes are hidden, so "gives off positrons" is kept but can't be read. Nor can "stops alphas". README.md doesn't say so.
- **Reloading gives free points.** The opening's trails come back in the same places, unanswered. Naming the same muon after each of four loads gave "4 of 4 right". README.md allows it.
- **Duplicate Tab and Reopen Closed Tab start with her progress,** as README.md says. So the next person doesn't start from nothing if they reopen the last one's tab. The copies then stay apart.
- **If storage fills part way, a reload goes back to an older score.** "2 of 4 right" became "1 of 1 right". The one warning came at the first answer that wasn't saved.

### What was tried
- **The built page in Chromium, with its real storage:** a reload straight after an answer, two tabs, a tab that the browser discarded, Back and Forward across two copies of the page, and Back with no cache. Also storage that was full, blocked, cleared or holding 3 MB of nonsense, and a reload with everything done.
- **Layout and input:** the line about the experiments in nine windows from 320 × 568 to 1920 × 1080, keys after a click on Shower, and a plate let go outside the picture.
- **The rules, by tests that aren't committed:** 150 random visits of 150 steps, with 22,303 answers and 334 restarts from saved progress. Nothing panicked, the alcohol added up, each question had one answer that fit, no progress was lost, and nothing went through a plate that always stops it. All five opening trails made a question for each of 1,000 seeds.
- **Not tried:** a real GPU, a real phone, or another browser.
