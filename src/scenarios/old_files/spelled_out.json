{"edition":1,"works":[{"printings":[{"edition":1,"page":{"title":"Elegy for Junk","verse":["I¹ nap² on³ junk.⁴"],"footnotes":[{"word":"I","source":"i ","defense":"Letter-perfect. Let my critics explain that."},{"word":"nap","source":"nap            ","defense":"Here an editor can only stand aside."},{"word":"on","source":"on ","defense":"Exactly as typed. I had to sit down."},{"word":"junk","source":"jjjjjjjjjjjjjkl","defense":"For ‹j› read u, adjacent, and hidden at the time by the tail. For ‹j› read n, a whisker's breadth away. I omit ‹jjjjjjjjjj›, a held key: the poet had sat down. I omit ‹l›, the work of the other toes."}],"tally":{"kept":22,"corrected":2,"discarded":11,"cost":20},"motifs":[{"word":"nap","theme":"sleep"}],"manner":"experimental"}}]},{"printings":[{"edition":1,"page":{"title":"Against Mud","verse":["Mud.¹"],"footnotes":[{"word":"mud","source":"kudppppppppppppp","defense":"For ‹k› read m, which it touches. The sense requires it. I reject ‹p›, an interpolation by a later paw. I omit ‹pppppppppppp›, a held key: a direction to the singer, no more."}],"tally":{"kept":2,"corrected":1,"discarded":13,"cost":23},"motifs":[{"word":"mud","theme":"water"}],"manner":"sustained"}}]}],"dictionary":{"entries":[]}}