# Notes

## Open questions about the spec
1. **What is "the allowed number of repeats" for a chain that branches?** A limit on each branch alone would let a loop that triples on each lap send thousands of messages first, and one limit on all branches together would cut a scene that gets an answer from every lamp. So there are two allowances, one for repeats in a row and one over all branches, which never stops a branch's first repeat. A chain is untouched if it's within both. A wide chain that would have settled is cut if it's over the second.
2. **What if every subscription in a runaway loop is essential?** The spec says both that loops are cut and that an essential subscription is never suspended. The second wins: the loop keeps running, and the owner is told.
3. **Who marks a subscription essential?** The client that subscribes, since the owner gave it its token.
4. **When does a suspension end?** When the owner says so. One that ended by itself would start the fight again.
5. **Is anything saved?** The spec doesn't ask for it, so no. After a restart, a loop runs until it's cut again.

## Rules that must always hold
1. My valve's shutoff, or anything else that's marked essential, is never suspended.
2. Every loop that I'm shown really happened: each message in it was delivered, each prompted the next, and the last led back to the first.
3. A chain that ends within the allowed number of repeats is delivered untouched.
4. A loop that keeps repeating or multiplying is cut at one link, its least important subscription.
5. Everything else keeps flowing: a message reaches every matching subscription that isn't suspended, whatever other clients do.
6. Nobody without a token gets in, and only I can see loops or resume a subscription.
