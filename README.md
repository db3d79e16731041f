# The Kitten's Collected Works

Type a line of keyboard nonsense, or have a kitten do it. A devoted editor finds the nearest grammatical poem, and publishes it with footnotes that defend each correction. As the works accumulate he discovers themes and periods, and begins to find what he expects.

    stet build
    echo 'asdfghjkl;' | tmp/main

```text
No. 1. Concerning the Hill

    A¹ deft² hill;³
    [Here the poet was called away.]

 1. a] ‹a›
    So in the manuscript.
 2. deft] ‹sdfg›
    For ‹s› read d, a neighbor, and so much more beautiful. For ‹d› read e,
    the very next key. For ‹g› read t, its neighbor, at which the poet was
    plainly aiming.
 3. hill] ‹hjkl;›
    For ‹j› read i, one key away; the desk is known to slope. For ‹k› read l,
    next door. Keats needed more help than this.

10 characters: 5 kept, 5 corrected, 0 discarded. Liberties taken: 15.
```

Join the quotations that head the footnotes, and you have the line again.

Run `tmp/main` by itself for a session. The works are kept in collected-works.json, or in the file that you name, as in `tmp/main toddler.json`. Every line that isn't blank is a poem, apart from these:

| Type | For |
|-|-|
| `/works` | the table of contents |
| `/read 1` | poem 1, with its footnotes |
| `/read 1 1` | poem 1 as it stood in edition 1 |
| `/original 1` | the line behind poem 1, rebuilt from its footnotes |
| `/career` | his theory of the poet's themes and periods |
| `/revise` | a new edition, in the light of that theory |
| `/help`, `/quit` | this list, and the way out |

## What "nearest" means
The nearest poem takes the fewest liberties, among those that his grammar (src/grammar.stet) can make from his vocabulary (src/lexicon.txt).

| To | Costs |
|-|-:|
| keep a letter, a space after a word, or punctuation that fits | 0 |
| discard a repeat of a held key | 1 |
| correct a key to its neighbor | 3, and 4 for each further key |
| discard a key that touches the one before or after it | 4 |
| discard any other space | 5 |
| discard anything else | 8 |

## How sure it is
**Proved**
- Every character of a line is marked once, as kept, corrected or discarded, and the footnotes that he writes give back exactly that line.
- Each letter of each word that he finds is a typed character, kept or corrected, in the order typed.
- A theory adds at most 6 liberties, and at most a quarter, to the reading that he'd find without one. If that reading keeps every character, so does his.
- Neither publishing nor a new edition changes or removes a page of an edition that's out, or adds one to an earlier edition.

**Checked on every call:** a reading follows his grammar, and a new edition has the same manuscripts as the last.

**Only tested**
- That the reading with no theory is the nearest, at the prices above. It's compared with an exhaustive search on short lines.
- That his grammar is English, and how he finds themes and periods.
- The printed page, and that a reader can rebuild the line from it.
- Saving and loading, through crashes, a failing disk and several sessions at once.

An ordinary line takes about a hundredth of a second. A nap of 100,000 characters takes about 35 seconds and 250 MB.
