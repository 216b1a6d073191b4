# Reviews

## 2027-01-07, at c18af11

I ran the built tool with: six signals to a builder that had waiters; a slow or closed standard error;
names, words and paths that aren't UTF-8; linked, copied and damaged stores; 500 callers at once; calls
nested 300 deep; an 11-minute build; and a long history of edits. I also made 16,000 plain, fresh and
nested calls among edits, failures and kills. None of those 16,000 gave a partial or stale file, or gave
a fresh call a path that had been given out before it began.

### Bugs
**1. After `--fresh`, the old generator's file comes back, if two files fitted.** That happens once a
build has been repeated after a clean. Put this in PATH as `gen`:

    #!/bin/sh
    cp schema pp; build-once c pp -- sh -c 'cp pp "$BUILD_ONCE_OUT"' && echo old > "$BUILD_ONCE_OUT"

    echo s > schema; echo 1 > conf
    cat $(build-once a schema -- gen)           # old
    rm pp
    cat $(build-once a schema -- gen)           # old, built again
    sed -i 's/c pp --/c pp conf --/; s/old/new/' "$(command -v gen)"    # the upgrade
    cat $(build-once --fresh a schema -- gen)   # new
    echo 2 > conf
    cat $(build-once a schema -- gen)           # old

The last call should run `gen` and give `new`. README.md says that the earlier file "isn't given out
again, even once the new one is out of date". NOTES.md only excepts "a file for other versions of the
inputs", and this one is for the very versions that the fresh call saw. The program ran nothing, exited
with 0, and gave the first call's file, with no warning.

**2. Each edit to a followed input makes the next build slower, until it takes over a minute.** Make
5,000 one-line files, src/m1/f1.c to src/m50/f100.c, and src/version.h, which sorts last.

    lib.sh:  cat src/version.h > "$BUILD_ONCE_OUT"
    app.sh:  l=$(build-once lib src/*/*.c src/version.h -- sh lib.sh) && cp "$l" "$BUILD_ONCE_OUT"

    for i in $(seq 814); do echo $i > src/version.h; build-once app -- sh app.sh; done

Each call should take about a second, since it has the same inputs to check and the same work to do.
With two earlier files it took 0.7 s, with 60 about 5 s, and with 813 it took 75 s. Going back to the
first version took 36 s. The answers were right, and reusing the newest file took 0.1 s. (To set this
up sooner, I moved the older files aside as I went, and put them back before timing.)

### For the owner to decide
README.md or NOTES.md names each of these gaps. I saw each give an unwanted file, with exit code 0.
- **Moving or deleting a fresh file brings back the one that it replaced.** After
  `mv "$(build-once --fresh a -- sh g.sh)" mine`, the plain call gave the spoiled file again. NOTES.md
  says so, but README.md says that it "isn't given out again".
- **`--fresh` can give the old generator's file,** with no warning, if a build that began before the
  upgrade is still going on.
- **`--fresh` only covers today's version of a followed input.** I edited `schema`, upgraded, built
  afresh and undid the edit, as a switch of branch would. I got the old generator's file.
- **Two projects that share a store and a script get each other's file.** In x and then in y, I ran
  `build-once a ../g.sh -- sh ../g.sh`, whose inner call lists `schema`. y got the file made from x/schema.
- **An inner call's missing input isn't followed.** A command fell back to a default when its call for
  `local.conf` exited with 2. After I made that file, I still got the default.
- **An edit between a command's own read and its inner call is missed,** unless the outer call lists
  that file too. The output mixed both versions, and was reused.
- **An undone edit through a memory mapping is missed.** The output had the edited contents.

## 2027-01-07, second review, at bc2c1d3

I looked where the first review didn't, and didn't try its two bugs again. I ran the built tool with:
builds side by side that use their scratch folders; a terminal; `nohup`, `make -j`, a stopped builder and
closed input or output; odd names and store paths; a read-only store and unreadable outputs; 40,000 inputs
in 20,000 folders; a 5 GB input; and 2,000 inner calls, up to 1,000 at once. I also signaled 600 builders
at random moments, killed 200 outer builds whose inner one had waiters, and put an I/O error or a kill at
each file operation of an inner call, in 6,002 runs. None of those three trials gave a partial or stale file.

### Bugs
**1. A build gets a file made from another build's scratch file, if the two overlap.** It takes one
project and the default store. Handing a scratch file down in a variable is what test/scratch.sh does.

    lib.sh:   o=$(build-once obj "$CONF" -- sh -c 'cp "$CONF" "$BUILD_ONCE_OUT"') && cp "$o" "$BUILD_ONCE_OUT"
    app.sh:   export CONF=$BUILD_ONCE_TMP/conf; echo $1 > "$CONF"
              l=$(build-once lib lib.sh -- sh lib.sh) && sleep $2 && cp "$l" "$BUILD_ONCE_OUT"

    build-once debug app.sh -- sh app.sh debug 3 & sleep 1
    cat $(build-once release app.sh -- sh app.sh release 0)     # debug
    wait
    cat $(build-once release app.sh -- sh app.sh release 0)     # release

Both should give `release`, as the call does when it runs alone. A scratch folder is its command's own,
and the tool is for scripts that run at the same time. The first gave `debug`, with exit code 0 and no
warning. This is akin to the first review's two projects, and README.md's meaning of "the same" allows it.
But here nobody chose to share anything, and the answer depends on timing.

Inside an outer build, **the wrong file is kept.** With an empty store:

    site.sh:  build-once debug app.sh -- sh app.sh debug 3 & sleep 1
              r=$(build-once release app.sh -- sh app.sh release 0) && cp "$r" "$BUILD_ONCE_OUT"; wait

    cat $(build-once site site.sh -- sh site.sh)                # debug, and again on the next call

`--inputs` then says `same` for every input.

**2. A build fails for a changed input when another build ends, though nothing was edited.** Use the
scripts above, with `ln -s "$PWD/schema" "$CONF"` in place of `echo $1 > "$CONF"`, and an empty store.

    echo s > schema
    build-once one app.sh -- sh app.sh - 2 & sleep 1
    build-once two app.sh -- sh app.sh - 2

Both should succeed, as `two` does when it runs alone. README.md says that a link in the scratch folder
"counts as that file", both links lead to `schema`, and neither command removes anything. `two` exited
with 1: "the input …/.build-once/work/one/…/tmp/conf changed during the build".

**3. A command that tries the terminal fails or stalls, but only if its builder was started from one.**

    g.sh:     sleep 1; read -r who < /dev/tty || who=nobody; echo $who > "$BUILD_ONCE_OUT"

    build-once a -- sh g.sh
    build-once a -- timeout 20 sh g.sh

NOTES.md says that a command has "no terminal", so both should give `nobody` after a second, as they do
under `setsid`. From a terminal, the first exited with 1: `can't run "sh": it needed the terminal`, after
a line that tells the user to "use group: :inherit". `bash -ic` failed in the same way. The second sat
silent for the whole 20 s, and then failed. For both calls, a waiter with no terminal failed too.

### For the owner to decide
The rules as written allow each of these. I saw each happen, with exit code 0.
- **A store in a folder of your own can delete your files.** `BUILD_ONCE_DIR=. build-once report -- …`
  removed my work/report/ and the file in it, with no warning. NOTES.md only says that a file is left
  alone "unless the tool needs its name", and README.md doesn't say that the store needs its own folder.
- **A new file that an inner call's pattern would match is missed.** The inner call lists `src/*.c`. After
  I added src/b.c, the outer call gave the old file. README.md's limits don't mention it.
- **A copy of a project follows the original's inputs.** After `cp -a p q`, which copies ./.build-once, I
  edited q/schema, and README.md's `bundle`, with no listed input, still gave p's version in q.
- **A link that a command goes into isn't followed.** The command runs `cd current`, and its inner call
  lists a file there. After I pointed `current` from v1 to v2, I still got the file made from v1.
