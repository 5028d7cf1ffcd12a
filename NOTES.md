# Notes

## Open questions for the owner
- **Does a known license excuse an unknown one beside it?** A shipped component may be offered under "MIT or Mystery". The spec says that an unknown license on a shipped component blocks approval, with no exception, so this blocks too. Counsel can enter the license, or a developer can drop it from the offer.
- **Is a component that runs separately shipped?** It's taken to be, since that's the safer reading. A component is shipped if some chain leads to it with no build-only link.
- **Is one server one startup?** It's taken to be. Everyone with an account can read everything.

## Rules that must always hold
1. A duty reaches the product exactly when some chain leads to its component, and counsel lets that duty cross every link of the chain.
2. An outgoing license is never called acceptable if it would leave us with a duty that our policy doesn't accept under it. One that has no such obstacle is never refused.
3. An unknown license on a shipped component blocks approval.
4. Every objection shows a real chain from the product to the component, for each license that the component is offered under.
5. Each required notice appears exactly once, with its text unchanged, and no other notice appears.
6. Only counsel changes terms and policy, or approves. Only developers change what contains what.
7. An approval is never shown as current once what it approved has changed.
