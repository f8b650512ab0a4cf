# Notes

## Rules that must always hold
1. My rate comes from the freshest path: no other accepted path for the pair has a more recent
   oldest quote. If any accepted path exists, I get a rate.
2. My rate never uses a quote that belongs to a rejected loop.
3. Every quote on a loop that gains more than the tolerance is rejected, and no other quote is.
4. A rate is exact until one final rounding, which goes against me: down for a bid, up for an ask.
5. A cross rate's bid never exceeds its ask.
6. A sheet or a row that can't be read is never guessed at, and never dropped without telling me.
