# Reviews

## 2027-01-09, of ec6fc7d

### Bugs, worst first
**1. A theme that I give loses to his, whenever he's looking for his.** Enter these in a new collection:

    milk
    ham
    jam
    /teach mass tuna love
    tuna
    i need tuna
    tunsxvz
    /career

- Right: "tuna" counts toward love. The ticket and NOTES.md both say "A theme that I give wins over his", with no exception. So `/career` should find love in at least two poems, and hunger shouldn't be his reason for reading "tuna".
- Seen: `/career` says `hunger, found in 6 of the 6 poems ("tuna", "milk", "ham", "jam")`, and never mentions love. No. 6 is bent from "fun sags" to "Tuna", for "the poet's preoccupation with hunger". Nothing says that the entry was passed over. If it's taught before he has a theory, "tuna" counts toward love until he looks for hunger, and one essay then cites it under both.
- The earlier ticket's "he keeps his own use too" could be read as allowing this. If that's what the owner wants, NOTES.md needs the exception.

**2. A blank Braille cell is quoted bare (minor).** The input is `printf '\342\240\200milk\n'`, which begins with U+2800, a character that's often pasted as a blank.
- Right: `‹⟨U+2800⟩milk›`. NOTES.md says that a character that's invisible or looks like a space is written by its number.
- Seen: `‹⠀milk›` and `I reject ‹⠀›`, which a reader would rebuild with a space.

### For the owner to decide
- **A held arrow, Delete or function key isn't counted.** It sends several characters, so it makes no run. At a terminal, "milk" and 300 repeats of ← give a poem of 151 words ("Milk laps odd odd cod…") on a page of 769 rows, where 300 j's give a few rows. All 18 such keys that I tried gave 650 to 1,800 rows. Each quotation is short, so rule 9 holds to the letter, but a kitten lies on these keys too.
- **`/revise` may never settle.** Publish `clfrkbdumghoioek`, `lawxhnqnzrqj`, `nkcdbskxixobe` and `vwwoqsnllyxrzp`. Each of 40 `/revise`s then issues an edition, and from the third on, No. 1 swaps between "Cod runs into pork" and "Cod rubs high pork". Of 180 drawn collections of 30 poems, 11 hadn't settled after eight. No rule forbids it.
- **An old file can be closed to the previous release without a new page.** After `/forget zz` on a copy of src/spelled_out.json, he says "You never taught me that word", and the build of c52a6f8 refuses the file that it read before. README.md only warns of this once a page is published. Nothing is lost.
- **Giving one of his irregular words a theme teaches him a wrong form.** After `/teach noun mouse love`, "the mouses sleep" is published as typed. README.md does say that the form is regular unless I spell it.
- **A second session that waits over 10 s is told to "end the run that has it"** (the lock), by the library. The first session is only thinking about a long line, which isn't saved yet. Left alone, both publish.

### Tried, and found right
- 2,160 drawn lines of words, mashing, runs of 9 to 12, digits, ×, brackets and control characters, with and without a dictionary. Before and after six `/revise`s, a separate reader rebuilt each line from the printed headings, and the arguments matched the tallies. Edition 1 never changed.
- Each printable key held 400 times, with and without a theory, and all of Unicode's spaces, controls, format characters and nonspacing marks in a quotation.
- A file that's empty, cut short, someone else's, behind a link or a dangling link, or in a missing folder. Two sessions at once, the program piped into itself, a full output device, a byte-order mark, CR LF, bad UTF-8, and extreme numbers for `/read`.
- At a terminal: the control keys, erasing over accents, typing before he starts, and a line of 5,419 characters.
- Lines of 100,000 characters take 6 s, or 30 s with a theory. 1,500 poems take 15 s, and revising them 6 s.
