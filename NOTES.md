# Notes

## Open questions
1. **Does a morning arrival also count for the afternoon?** The spec doesn't say, and it has no
   departure records. Here it doesn't count: each session has its own roll call, and needs its own
   arrival. Otherwise a child who went home at lunch would be marked present. A school that records
   only one arrival a day would see everyone absent in the afternoon.
2. **What if a correction's effective time hasn't come yet?** Here it waits, although its time is
   the latest, since the spec calls that time "the moment from which the school says it applies".

## Rules that must always hold
1. Every student gets one code for the morning and one for the afternoon, each printed with the
   records behind it.
2. A student who turns up after roll call closes stays absent for that session, and one who turns
   up by then is never marked absent.
3. An afternoon arrival never changes the morning's code.
4. Of the corrections to a record that are in effect, the one with the latest effective time wins,
   whenever it was typed in.
5. An excuse counts only for the sessions that it covers.
6. No record is silently dropped: if one can't be understood, no codes are printed.
