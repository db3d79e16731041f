{"edition":1,"works":[{"printings":[{"edition":1,"page":{"title":"Fragment","verse":["I¹ did² be³ sad.⁴"],"footnotes":[{"word":"I","source":"i ","defense":"Letter-perfect. Let my critics explain that."},{"word":"did","source":"did ","defense":"Here an editor can only stand aside."},{"word":"be","source":"be ","defense":"Exactly as typed. I had to sit down."},{"word":"sad","source":"sad","defense":"So in the manuscript."}],"tally":{"kept":12,"corrected":0,"discarded":0,"cost":0},"motifs":[{"word":"sad","theme":"sorrow"}],"manner":"classical"}}]},{"printings":[{"edition":1,"page":{"title":"Fragment","verse":["I¹ am² mere.³"],"footnotes":[{"word":"I","source":"i ","defense":"Letter-perfect. Let my critics explain that."},{"word":"am","source":"am ","defense":"Here an editor can only stand aside."},{"word":"mere","source":"mere","defense":"Exactly as typed. I had to sit down."}],"tally":{"kept":9,"corrected":0,"discarded":0,"cost":0},"motifs":[],"manner":"classical"}}]},{"printings":[{"edition":1,"page":{"title":"Ode to Milk","verse":["The¹ milk² is³ indoor.⁴"],"footnotes":[{"word":"the","source":"the ","defense":"Letter-perfect. Let my critics explain that."},{"word":"milk","source":"milk ","defense":"Here an editor can only stand aside."},{"word":"is","source":"is ","defense":"Exactly as typed. I had to sit down."},{"word":"indoor","source":"indoor","defense":"So in the manuscript."}],"tally":{"kept":18,"corrected":0,"discarded":0,"cost":0},"motifs":[{"word":"milk","theme":"hunger"},{"word":"indoor","theme":"home"}],"manner":"classical"}}]},{"printings":[{"edition":1,"page":{"title":"Fragment","verse":["I¹ did² sleep.³"],"footnotes":[{"word":"I","source":"i ","defense":"Letter-perfect. Let my critics explain that."},{"word":"did","source":"did ","defense":"Here an editor can only stand aside."},{"word":"sleep","source":"sleep","defense":"Exactly as typed. I had to sit down."}],"tally":{"kept":11,"corrected":0,"discarded":0,"cost":0},"motifs":[{"word":"sleep","theme":"sleep"}],"manner":"classical"}}]}]}