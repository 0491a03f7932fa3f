# Notes

## Open questions about the spec
- **Is a deadline when a save starts, or when it's durable?** We took the stricter reading. A burst starts a little early, and a save that's durable after its deadline is counted as late.
- **Does "acknowledges durable requests" mean that only some requests ask to be durable?** We assume not. Every request is synced, and then acknowledged.
- **May a kill leave half of an append?** We assume so, as it may when an app appends for itself. Ruling it out would cost a copy of the file, or a journal, in every burst.
- **How long does storage stay awake?** The spec gives no figure, so saving immediately is charged a wakeup for each millisecond in which a request arrives.

## Rules that must always hold
1. After any kill, no update is visible without the updates it depends on, or later versions of them.
2. Changing a file again never postpones a deadline that I was already given.
3. My appended bytes are never dropped or reordered: the files end up as if each request had been saved immediately.
4. A save that was acknowledged survives a kill or a power cut.
5. Waiting never costs more writes or wakeups than saving immediately, and no schedule that meets the deadlines has fewer wakeups.
6. No request changes a file outside the folder that I named.
