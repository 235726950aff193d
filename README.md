# skyspread

Spreads a survey's sky tiles over disks. See SPEC.md and NOTES.md.
