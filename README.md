# symbols

A Stet package that keeps a directory of listed securities up to date from a venue's daily reference files.
