{"edition":2,"works":[{"printings":[{"edition":1,"page":{"title":"Concerning the Hill","verse":["A¹ deft² hill;³","[Here the poet was called away.]"],"footnotes":[{"word":"a","source":"a","defense":"So in the manuscript."},{"word":"deft","source":"sdfg","defense":"For ‹s› read d, a neighbor, and so much more beautiful. For ‹d› read e, the very next key. For ‹g› read t, its neighbor, at which the poet was plainly aiming."},{"word":"hill","source":"hjkl;","defense":"For ‹j› read i, one key away; the desk is known to slope. For ‹k› read l, next door. Keats needed more help than this."}],"tally":{"kept":5,"corrected":5,"discarded":0,"cost":15},"motifs":[{"word":"deft","theme":"hunt"}],"manner":"experimental"}},{"edition":2,"page":{"title":"Ode to the Gull","verse":["A¹ deft² gull;³","[Here the poet was called away.]"],"footnotes":[{"word":"a","source":"a","defense":"Exactly as typed. I had to sit down."},{"word":"deft","source":"sdfg","defense":"For ‹s› read d, one key away; the desk is known to slope. For ‹d› read e, next door. Keats needed more help than this. For ‹g› read t, adjacent, and hidden at the time by the tail."},{"word":"gull","source":"hjkl;","defense":"For ‹h› read g, a whisker's breadth away. For ‹j› read u, the key beside it. No serious scholar disputes this. For ‹k› read l, which it touches. The sense requires it."}],"confession":"Professor Dachshund, who merely counts keys, reads \"a deft hill\". He forgets the poet's preoccupation with the hunt. I take 3 more liberties than he does.","tally":{"kept":4,"corrected":6,"discarded":0,"cost":18},"motifs":[{"word":"deft","theme":"hunt"},{"word":"gull","theme":"hunt"}],"manner":"experimental"}}]}]}
