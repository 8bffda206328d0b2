# fixups
A pager that adjusts a program's stored pointers only when their page is first touched.
