// Code books, which give category values dense codes and an optional order.

pub module

part parts/book
part parts/draft
part parts/code
part parts/column
part parts/column_pairs
part parts/recoding
part parts/tally
part parts/lump
part parts/rename
part parts/union
part parts/union_ordered
part parts/guesses
part parts/merge
part parts/shown
part proofs/lump
part proofs/rename
part proofs/union
part proofs/merge

import ./packed { Packed }
