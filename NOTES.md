# Notes

## Open questions
- **Does a lock that changes hands order the accesses outside it?** As drawn it does, but which thread gets the lock first is shown only by the page. Such a pair isn't called a race, since a chain of synchronization orders it. It isn't passed either: it's numbered as "not forced".
- **Is a lock or a wait drawn where it begins or where it ends?** People draw both. It's taken to begin on its line and to last as long as it has to, so the impossible step is the thread's next action, if that's drawn too early.
- **May a story leave out a lock or a signal?** It's taken to be complete. Releasing a lock that wasn't taken, or getting past a wait that nothing signals, is impossible.

## Rules that must always hold
1. Two accesses are called a race only if they touch the same object, at least one changes it, and no chain of synchronization orders them.
2. No such pair is missed, unless both hold the same lock.
3. Being lower on the page never by itself orders the steps of two threads.
4. A story is called impossible if, and only if, its threads couldn't run in the drawn order.
5. A step or an arrow that isn't understood is pointed out, and never silently passed as safe.
6. No input crashes the command.
