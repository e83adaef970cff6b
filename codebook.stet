// Code books, which give category values dense codes and an optional order.

pub module

// The code, with each function's claims.
part parts/book
part parts/draft
part parts/code
part parts/column
part parts/column_pairs
part parts/recoding
part parts/tally
part parts/lump
part parts/rename
part parts/union
part parts/union_ordered
part parts/merge
part parts/guesses
part parts/shown

// The terms that the public calls' claims are written in.
part terms/book
part terms/column
part terms/recoding
part terms/lump
part terms/rename
part terms/union

// The lemmas, and the terms that only proofs need.
part proofs/book
part proofs/lump
part proofs/rename
part proofs/union
part proofs/merge

import ./packed { Packed }
