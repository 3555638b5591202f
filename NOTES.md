# Notes

## Open questions about the spec
- **Are standard input, output and error closed if they aren't declared?** Taken as yes, since the
  child gets "exactly the declared descriptors". `--stdio` declares them in one word.
- **What counts as an input?** Taken as every file that the layout reads, any inherited descriptor
  that can be read, the layout file and the command's own file. A lock's file isn't one, so a run may
  lock the file that it rewrites. Files that the command's arguments name are unknown to the layout.
- **What happens to a lingering descendant?** The spec only says to name it, so it isn't killed, and
  it doesn't change the exit code.

## Rules that must always hold
1. My command starts with exactly the descriptors that I declared, each leading where I said.
2. No planned move overwrites a source that's still needed.
3. A layout never truncates one of its own inputs, whatever links lead to it.
4. A run that's refused, or that can't get its locks, empties none of my files and starts nothing.
5. A lingering grandchild can't delay my report indefinitely, and the report names it.
6. Nothing that my command wrote to a pipe is lost without my being told.
