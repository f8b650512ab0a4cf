# crossrate

Derives currency cross rates from the rate sheets attached to dealers' emails.
