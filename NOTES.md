# Notes

## Open questions about the spec
- **What does a caller get if an input changes during the build?** The spec only says that it doesn't
  get the output. The build fails, for all its waiters, and isn't tried again, since a command that
  changes its own input would be tried forever.
- **Is a command that dies by a signal a killed builder?** No. The builder is the call of this tool.
  A command that crashes has failed, or each waiter in turn would run it and crash too.
- **Who counts as a build's waiter?** A caller with the same name, command and inputs. One that
  differs waits for its turn at that name, and gets a file or an error of its own.
- **Are the inputs of an inner call also inputs of the outer one?** No, because they may be scratch
  files of the outer build. If the outer output should follow them, list them in both calls.

## Rules that must always hold
1. I never get the path of a partial output.
2. I never get an output whose inputs changed while it was built, or that was built from other
   inputs or by another command than mine.
3. However many of us ask at once, the command runs once, and we all get the same path.
4. If the build that I'm waiting for fails, I get its error, and I don't run it again.
5. If the builder is killed, exactly one of its waiters takes over, and the rest share that outcome.
6. I never wait forever in a circle: the wait that would close it is refused, and no other is.
