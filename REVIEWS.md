# Reviews

## 2027-01-07, at c18af11

I ran the built tool with: six signals to a builder that had waiters; a slow or closed standard error;
names, words and paths that aren't UTF-8; linked, copied and damaged stores; 500 callers at once; calls
nested 300 deep; an 11-minute build; and a long history of edits. I also made 16,000 plain, fresh and
nested calls among edits, failures and kills. None of those 16,000 gave a partial or stale file, or gave
a fresh call a path that had been given out before it began.

### Bugs
**1. After `--fresh`, the old generator's file comes back, if two files fitted.** That happens once a
build has been repeated after a clean. Put this in PATH as `gen`:

    #!/bin/sh
    cp schema pp; build-once c pp -- sh -c 'cp pp "$BUILD_ONCE_OUT"' && echo old > "$BUILD_ONCE_OUT"

    echo s > schema; echo 1 > conf
    cat $(build-once a schema -- gen)           # old
    rm pp
    cat $(build-once a schema -- gen)           # old, built again
    sed -i 's/c pp --/c pp conf --/; s/old/new/' "$(command -v gen)"    # the upgrade
    cat $(build-once --fresh a schema -- gen)   # new
    echo 2 > conf
    cat $(build-once a schema -- gen)           # old

The last call should run `gen` and give `new`. README.md says that the earlier file "isn't given out
again, even once the new one is out of date". NOTES.md only excepts "a file for other versions of the
inputs", and this one is for the very versions that the fresh call saw. The program ran nothing, exited
with 0, and gave the first call's file, with no warning.

**2. Each edit to a followed input makes the next build slower, until it takes over a minute.** Make
5,000 one-line files, src/m1/f1.c to src/m50/f100.c, and src/version.h, which sorts last.

    lib.sh:  cat src/version.h > "$BUILD_ONCE_OUT"
    app.sh:  l=$(build-once lib src/*/*.c src/version.h -- sh lib.sh) && cp "$l" "$BUILD_ONCE_OUT"

    for i in $(seq 814); do echo $i > src/version.h; build-once app -- sh app.sh; done

Each call should take about a second, since it has the same inputs to check and the same work to do.
With two earlier files it took 0.7 s, with 60 about 5 s, and with 813 it took 75 s. Going back to the
first version took 36 s. The answers were right, and reusing the newest file took 0.1 s. (To set this
up sooner, I moved the older files aside as I went, and put them back before timing.)

### For the owner to decide
README.md or NOTES.md names each of these gaps. I saw each give an unwanted file, with exit code 0.
- **Moving or deleting a fresh file brings back the one that it replaced.** After
  `mv "$(build-once --fresh a -- sh g.sh)" mine`, the plain call gave the spoiled file again. NOTES.md
  says so, but README.md says that it "isn't given out again".
- **`--fresh` can give the old generator's file,** with no warning, if a build that began before the
  upgrade is still going on.
- **`--fresh` only covers today's version of a followed input.** I edited `schema`, upgraded, built
  afresh and undid the edit, as a switch of branch would. I got the old generator's file.
- **Two projects that share a store and a script get each other's file.** In x and then in y, I ran
  `build-once a ../g.sh -- sh ../g.sh`, whose inner call lists `schema`. y got the file made from x/schema.
- **An inner call's missing input isn't followed.** A command fell back to a default when its call for
  `local.conf` exited with 2. After I made that file, I still got the default.
- **An edit between a command's own read and its inner call is missed,** unless the outer call lists
  that file too. The output mixed both versions, and was reused.
- **An undone edit through a memory mapping is missed.** The output had the edited contents.
