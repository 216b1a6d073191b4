# Notes

## Rules that must always hold
1. I never get the path of a partial output.
2. I never get an output whose inputs changed while it was built, or that was built from other
   inputs or by another command than mine.
3. However many of us ask at once, or find an output out of date at once, the command runs once, and
   we all get the same path, unless rule 14 keeps that file from some of us.
4. If the build that I'm waiting for fails, I get its error, and I don't run it again.
5. If the builder is killed, exactly one of its waiters takes over, and the rest share that outcome.
6. I never wait forever in a circle: the wait that would close it is refused, and no other is.
7. If I name my program by a path, I never get a file that another program, or another version of it,
   made.
8. A call that a build started never waits or builds in another store.
9. I never get an output that was made from another version of an input that it follows, however deep,
   even after a kill or a power cut.
10. The tool never changes or replaces a file whose path it has given out.
11. With `--fresh`, I never get a file that was finished before my call began.
12. A fresh build that fails or is killed never costs me the earlier file.
13. The tool never removes or changes a file of mine, outside a scratch folder or the names that
    README.md lists.
14. A call never gets another call's file that follows the scratch folder of a build that it isn't within.
15. While a fresh file is in the store, no later call gets a file whose place it took.

## Other rules
### Which file I get
- A name is one file name, which can't start with a dash. Inputs and outputs are regular files, and an input
  may be a link to one. An input such as /dev/stdin is refused, since the command doesn't get my descriptors.
- Two calls want the same file if their names, their commands' words and their inputs' real paths and contents
  match, in order. The environment and `--fresh` don't count. Only such calls share a build, and any other
  call for that name takes its turn, and gets its own outcome.
- A program that's named by a path has to match too. It counts as the last input, unless its real path is
  listed already. A hard link to it is another input.
- A finished file is never given out, and `--inputs` refuses it, if its list of inputs is lost or damaged, or
  if it's from before outputs followed inputs. A power cut may lose a file, which is then built again.
- `--inputs` takes any path that leads to a finished file in any store. It exits with 2 for anything else,
  even a copy of one or a hard link to it.

### Inputs that change
- During a build, any of these is a change to a listed input or a program's path: an edit, even if it's
  undone, a touch, a new mode, a new hard link, or moving or replacing a folder or a link on the way to it.
  The build fails for all its waiters, with no retry. If an input gets new contents while I wait to become
  the builder, I fail without building.
- A followed input is unchanged if the inner call's path, from that call's folder, still leads to the same real
  path and contents. All that counts is how the calls saw it, and how it is when the command ends.
- An inner call's inputs are followed whether it built, waited, reused a file or exited with 1. One that exits
  with 1 compares them again. If one has changed, the build around it fails too, even if the edit is undone.
- An inner call that can't pass on its inputs exits with 2, after it prints the reason for any failed build. A
  build that can't read what was passed on fails, and so do those around it.

### Scratch files
- A scratch file isn't followed by its build or those around it, but is by a build inside it. A symbolic link
  there counts as the file that it leads to, and any link elsewhere that it goes through is still followed. A
  hard link there is a scratch file. Nothing else is, not even a file in /tmp.
- Rule 14 covers a file if the way to a followed input goes through a scratch folder, in any store. An input
  that its own call lists doesn't count. The calls within that build share it, at any depth, and any other
  call builds its own, even after waiting for it.
- A build that carries on after another's failure follows that failure's inputs, even a third build's scratch
  file. Rule 14 then covers its file, and it fails for a changed input if that third build ends first.
- A killed build's scratch folder is removed by the next build of that name.

### Fresh files
- A fresh file replaces the earlier files for all versions of the followed inputs, but not those for other
  versions of the listed ones. It does so from when it arrives, even if it goes out of date, its builder is
  killed, its list of inputs is lost, or rule 14 keeps it from me. Its build's inner calls reuse files as usual.
- If `--fresh` shares a plain call's build, that file is a fresh one once the fresh call has it. A plain call
  only waits for a fresh build if no file would do when it came, and then gets its error if it fails.
- If the disk fails at a fresh build's last sync, the build fails, and its file stays but replaces nothing, by
  rule 12. If the builder can't withdraw that file, it warns, and the file may count.
- A fresh file from a version that left no `.fresh` mark replaces only the file that would have done when it
  was built. Asking afresh once more replaces them all.

### The command
- A command has no input, and /dev/tty fails to open at once. From a terminal, it starts through a second
  process of the tool's, with the word `--relay`, which isn't an option for me to use. It inherits the lock on
  its output's name as descriptor 100.
- All that it prints goes to the builder's standard error. If it fails, its waiters are shown the last 1 MiB.
- A command that dies by a signal has failed. If it fails and an input has changed too, I get the command's
  error. A failure isn't remembered, so a later caller builds again.
- What a command started may run for 2 s after it exits. Anything left is then killed, and the build fails.
- All that it started ends if the builder does, including inner builders. After SIGKILL that's at once. After
  Ctrl-C, SIGTERM or SIGHUP, whatever ignores the signal is killed 2 s later.
- An output that has a hard link is copied, with its mode and times, before it's given out.

### Waits and stores
- No wait has a time limit. Circles go by name, so a build can't wait for its own name, even with another
  command. If a builder can't write its outcome, as on a full disk, a waiter takes over as if it were killed.
- A call is part of the build that started it, whatever its variables say. Any other call is part of the
  build that BUILD_ONCE_PARENT names, if that's going on in the store that it uses.
- BUILD_ONCE_PARENT_DIR outranks BUILD_ONCE_DIR. If a script clears or changes it, and an inner call would then
  use another store, that call exits with 2 at once. Any path that leads to the build's store will do.
- A file of mine in the store, one of its top folders or work/NAME changes no answer, unless the tool needs its
  name. My own folder work/NAME stays even if it's empty. A link at work or work/NAME is in the way, as is a
  work/NAME that can't be written, but that only stops a call that has to build, and its waiters.
