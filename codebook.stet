// Code books, which give category values dense codes and an optional order.

pub module

part parts/book, parts/code, parts/column, parts/column_pairs, parts/recoding, parts/tally

import ./packed { Packed }
