# repack

Moves game assets among download packs, so that players' updates stay small.
