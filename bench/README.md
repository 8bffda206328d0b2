# Benchmarks
To run one, build it from the package's top, as in `stet build bench/day/main.stet -o tmp/day && tmp/day`. These times are from one core of a noisy virtual machine. The package's [README.md](../README.md#speed-and-limits) has the costs that only show at extreme sizes.

bench/day/main.stet runs a day of 40 launches of an application with 600 libraries, 500 MiB of pages and 10 million pointers. It takes 2.2 s, and peaks at 890 MB, nearly all of which is the images and the pages in use.

| | Time |
|-|-|
| Making up the input | 0.2 s |
| Building and opening the images | 0.16 s |
| Mapping them in 120 processes | 8 ms |
| Touching 2 million pages, fixing 700,000 of them and reading 58 million pointers | 1.85 s, mostly waiting for memory |
| Exits and drops | 30 ms |
| Four reports | 14 ms |

bench/main.stet compares two ways to start such an application once. It needs about 3 GB of memory.

| | Time |
|-|-|
| Copying and fixing everything at load time | 110 to 220 ms, mostly to get fresh memory |
| Mapping every library | under 0.1 ms |
| Then touching one page in 21 | 2 to 3 ms |
| Fixing one 4 KiB page, with 320 pointers on average | about 1 µs |
| Reading another pointer from the page that was last touched | 2 to 6 ns |

bench/imports/main.stet has 600 libraries that export 1.2 million names and import as many, 512 to a page, in 12 processes. It peaks at 490 MB.

| | Time |
|-|-|
| Building, opening and adding the libraries | 1 s |
| Mapping them in every process | 1 ms |
| A process's first touch of a page, which looks up its 512 names | 130 µs |
| Each later touch | 60 ns |
| Listing one process's missing imports | 0.3 s |
| A report | 0.35 s |
| Loading, writing to and unloading a plug-in with 2,048 exports | 1.2 ms |
| Unmapping one process's 600 libraries, while the rest still import from each | 0.45 s |
| All the exits | 0.2 s |

bench/costs/main.stet has many processes, and many libraries with the same names. Processes are *twins* if they have the same libraries with exports, in the same order and at the same bases.

| | Time |
|-|-|
| A report on 1,000 processes and a 16 MiB library full of imports, where one has moved the supplier | 70 ms |
| The same, where all have moved a supplier | 1 s |
| A report on 1,000 processes with those 600 libraries, where one has moved some | 0.5 s |
| Ending 120 twins with those libraries, in any order | 40 to 120 ms |
| A report on 120 twins, with or without 512 names that every library exports | 15 ms |
| Adding, loading and unloading a rebuild of a plug-in with 2,048 names, whether it's the first or the 2,000th | 0.3 to 0.9 ms |

bench/memory/main.stet unloads a plug-in, which takes the program from 850 MB to 58 MB, where it began at 34 MB. Pages that were made while the plug-in was in use, and that stay, keep some of its memory. With 12 of them, 10 MB more stays. With one for every 256 of the plug-in's, half of the memory stays, and with one for every 64, all of it does.
