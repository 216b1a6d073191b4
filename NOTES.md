# Notes

## Rules that must always hold
1. I never get the path of a partial output.
2. I never get an output whose inputs changed while it was built, or that was built from other
   inputs or by another command than mine.
3. However many of us ask at once, or find an output out of date at once, the command runs once, and
   we all get the same path, unless rule 14 keeps that file from some of us.
4. If the build that I'm waiting for fails, I get its error, and I don't run it again.
5. If the builder is killed, exactly one of its waiters takes over, and the rest share that outcome.
6. I never wait forever in a circle: the wait that would close it is refused, and no other is.
7. If I name my program by a path, I never get a file that another program, or another version of it,
   made.
8. A call that a build started never waits or builds in another store.
9. I never get an output that was made from another version of an input that it follows, however deep,
   even after a kill or a power cut.
10. The tool never changes or replaces a file whose path it has given out.
11. With `--fresh`, I never get a file that was finished before my call began.
12. A fresh build that fails or is killed never costs me the earlier file.
13. The tool never removes or changes a file of mine, outside a scratch folder or the names that
    README.md lists.
14. A call never gets another call's file that follows the scratch folder of a build that it isn't within.
15. While a fresh file is in the store, no later call gets a file whose place it took.

## Other rules
- A name is one file name, which can't start with a dash. Inputs and outputs are regular files, and
  an input may be a link to one. An input such as /dev/stdin or /dev/fd/3 is refused, since the
  command doesn't get the caller's descriptors.
- Two calls want the same file if their names, their commands' words and their inputs' real paths and
  contents match, in order, and so does a program that they name by a path. The working folder and the
  environment don't count.
- A program that's named by a path adds no input if one with its real path is listed. A hard link is
  another input. Either way, a change to the path that names the program fails the build.
- A build's waiters are the callers that want the same file. One with another command or other inputs
  takes its turn at the name, and gets its own outcome.
- An output follows every input of each call in its build, to any depth, even of one that exits with 1.
  I get the newest finished file whose followed inputs are all the same, that rule 14 allows me, and whose
  place no fresh file has taken, or else a new one.
- `--fresh` runs the command even if a file fits, for that one output. It's only an option as the first
  word, before an ordinary call, and doesn't count in whether two calls want the same file.
- `--fresh` shares a build of the same file that's already going on. Even if a plain call runs that, its
  file is a fresh one once the fresh call has it.
- A call without `--fresh` only waits for a fresh build if no file fitted when it came. If that fails, it
  gets the error, even if a file has come to fit since.
- A fresh file counts from the moment that it's in the store, even if its builder is then killed, its record
  is lost, or rule 14 keeps it from me. If it's removed, the earlier files are given out again.
- If the disk fails at a fresh build's last sync, the build fails, and its file stays but replaces nothing,
  by rule 12. If the builder can't withdraw that file, it warns, and the file may count.
- A fresh file from a version that left no `.fresh` mark replaces only the file that fitted when it was
  built. Asking afresh once more replaces them all.
- A build that carries on after another's failure follows that failure's inputs, even a scratch file of a
  third build. Rule 14 then applies to its file, and it fails for a changed input if that build ends first.
- A file in a build's scratch folder isn't followed by that build, or by those around it. A link there
  counts as the file that it leads to, but a hard link is a scratch file. A build inside that one does
  follow the file.
- A file follows a scratch folder if the way to a followed input goes through it, in any store. An input
  that the call lists itself doesn't count, since only a call that lists the same file gets that output.
- If a link in the scratch folder leads to another link elsewhere, that second link is still followed.
- If the command fails and an input has changed too, listed or followed, I get the command's error.
- A call that exits with 1 looks at its inputs again. If one has changed, the build around it fails too,
  even if that edit is then undone.
- A call that can't report its inputs to its build exits with 2. If the build that it ran or waited for
  had failed, it prints that reason first, and then its own.
- A build that can't read a report fails, and so do those around it.
- A caller that comes while a build is being published checks the followed inputs for itself.
- A finished file whose record of inputs is lost or damaged is never given out, and `--inputs` refuses it.
- `--inputs` takes any path that leads to a finished file, but not a copy of one or a hard link to it.
- A file from before outputs followed inputs stays, but is never given out, and `--inputs` refuses it.
- An input that changes during a build fails it, for all its waiters, with no retry.
- A command that dies by a signal has failed. Only a killed call of this tool is replaced.
- A build goes on, with a warning, if its inputs' folders can't be watched. README.md says which undone
  edits can then be missed, and which always can.
- A failure isn't remembered: a caller that comes after it builds again.
- During a build, touching an input, changing its mode or making a hard link to it counts as a change,
  and so does an edit that's undone, or moving or replacing any folder or link on the way to it. For
  an input that's only followed, all that counts is how the calls saw it, and how it is at the end.
- An output that has a hard link is copied, with its mode and times, before it's given out.
- A caller whose input gets new contents while it waits to become the builder fails without building.
- A command has no input and no terminal, and all that it prints goes to the builder's standard error.
  If it fails, its waiters are shown the last 1 MiB of that.
- What a command started may run for 2 s after it exits. Anything left is then killed, and the build
  fails. All of it ends if the builder does, including inner builders. After SIGKILL that's at once.
  After Ctrl-C, SIGTERM or SIGHUP, whatever ignores the signal is killed 2 s later.
- A command inherits the lock on its output's name as descriptor 100.
- No wait has a time limit.
- Circles go by name, so a build can't wait for its own name, even with another command.
- A call that still has its build's BUILD_ONCE_PARENT_DIR uses that store, and so isn't refused,
  whatever its BUILD_ONCE_DIR says. Any path that leads to the build's store will do.
- A call is part of the build that started it, whatever its variables say. Any other call is part of
  the build that BUILD_ONCE_PARENT names, if that's going on in the store that it uses.
- A file that the tool didn't make, in the store, one of its top folders or work/NAME, changes no answer
  unless the tool needs its name. My own folder work/NAME stays even if it's empty.
- A link at work or work/NAME is in the way, as is a work/NAME that can't be written. That only stops a
  call that has to build, and each of its waiters then exits with 2 too.
- If a builder can't write its outcome, as on a full disk, a waiter takes over as if it had been killed.
- A power cut may lose a finished output, which is then built again. It never leaves a part of one.
