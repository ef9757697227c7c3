# folds

Works out where each page of a booklet goes on the press sheets, from a description of how the sheets are folded, gathered and trimmed.
