# Notes

## Open questions
SPEC.md is a brief, so these were decided here. The owner may want them otherwise.

- **What do the storefront and the announcer look like?** The spec names no API, so the keeper
  speaks a small one of its own. Real services may need an adapter.
- **Does a late upload hold back that week's free episode too?** Here it does, so that buyers always
  have the same number of episodes ahead. An upload that's under 24 hours late still goes out that
  week. After that, the release and all later ones move by a week.
- **Are releases that were missed during downtime made up?** Here they are, at once, as far as there
  are uploads for them. Each promised period counts from when the sale really began.
- **Which episodes are announced?** Only those that become free, and not those that go on sale.
- **What if the storefront charges again for an episode that was free?** Two rules then pull apart.
  Here the keeper frees it again at once, whatever period the storefront now shows for it.

## Rules that must always hold
1. Episodes go on sale in number order, and become free in number order.
2. An episode that has been free is never sold again.
3. If I pay for early access, the episode stays paid for as long as I was promised, even when the
   keeper is catching up.
4. I'm never told about an episode that I can't read yet, and I'm told about each one once.
5. I'm never sold an episode that has a panel missing.
6. A series moves one step for each release day outside its breaks, and a crash never repeats or
   loses a step.
