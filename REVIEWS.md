# Reviews

## 2027-01-06: an independent review
Read the spec, the code and the claims, and ran the built server with: odd text and the largest
numbers, lines that look like HTTP, a second server on the same folder, the largest request in the
longest and the shortest lines, a kill after each, a shutdown with 335,000 requests waiting, up to
500 services at once, 40 readers of the largest page, and the least memory that it accepts.

### Bugs
1. **Failures are refused in the memory that the server asked for.** With `--memory-kb 1024
   --max-requests 150000 --grace 1h` it asks for 82 MB. Given that, and 149,000 lines of
   `END id endpoint error 1` with the longest ids and endpoints, it should keep them all, since
   they're within its limits. It answered `ERR down` to 38,173, and to every record after them.
2. **A hung request is sampled as an ordinary one when the server is busy.** With `--hold 1s`, 200
   services opened requests and never ended them. They waited over two seconds, so README.md's table
   makes them `timed_out` and favored. Half of those kept were `evicted`, at the ordinary rate.
3. **`ERR busy` when there's room.** With `--grace 1ms --max-requests 10`, 100 failures were sent 3 ms
   apart. None was waiting or in its grace period when the next came, so all should be kept. 80 were
   refused.

All three have been fixed.

### For the owner to decide
Each of these was tried, and is left as it was, because the spec doesn't settle it. The owner
has since had the first and the eighth mended, and settled the rest as they are.
1. **A long request is split, and counted more than once.** With `--hold 1s --grace 500ms`, one that
   logged for six seconds and then failed was stored as four. `TOTALS` said four requests, and the
   failure had 4 of its 21 records. At the defaults that starts at 90 seconds. Late records could
   extend the grace period, but an id that's often reused would then never be decided afresh.
2. **A failure that's decided before it shows itself is sampled.** With `--memory-kb 64 --budget 10`,
   9,437 of 10,000 were dropped. Keeping them all would give up the budget under overload.
3. **A refused error doesn't mark its request as failed.** After `LOG r error` with 17,000 bytes, or
   with a byte that isn't UTF-8, `END r /a ok 1` gave `failed=false`. The service is told of the
   refusal. The server could shorten or mend such a message, but wouldn't store what was sent.
4. **A scanner turns rarity off for up to two minutes.** After 30,000 different endpoints, 91 of 100
   new ones were dropped. A higher limit takes more memory, and keeps more of the scan.
5. **A kept request's late records have no limit.** With `--budget 10`, all 50,000 were stored. The
   spec has them follow the decision, so a limit would break that rule.
6. **The endpoint `-` is totaled with the requests that never ended.** Telling them apart would change
   the reply to `ENDPOINTS`.
7. **Messages come back with their control characters.** A reader that also splits lines at a carriage
   return takes `LOG r error a\rOK kept 7` for two, and a terminal obeys escape codes. Escaping them
   would change the reply to `GET`.
8. **One request from the future stops all expiry.** With `--retention 1h`, one was kept while the
   clock was a year fast. The next, kept at the right time, was still stored 4,000 hours later.
   Expiring by date would take another index, and would leave gaps in the numbers.
9. **Large limits mean long pauses.** Keeping one request of 260,000 records held up every caller for
   3 seconds, and for 15 at the largest `--memory-kb`. A shutdown with memory full of failures took
   as long, so a supervisor has to allow for that.

## 2027-01-07: a review after the questions and `DELETE`
Read the spec, the code and the claims, and ran the built server with:
- Odd text, the largest numbers and times, a `DELETE` that was cut short, and a request of a million
  records.
- 9,000 random questions against a separate model, among deletions, restarts and kills.
- 24 services that wrote, deleted and read at once, through 20 kills.
- A million requests, of which 300,000 were deleted and the rest then expired all at once.
- 1.5 million of the longest ids and endpoints in the least memory that it accepts, and then a
  shutdown with 100 questions queued and a client that didn't read.
- Deleting what the previous version had stored, and searching the files for the text.

A full disk, a change of the clock and the rewrite after eight hours weren't tried.

### Bugs
1. **A restart doesn't always erase a deleted request's endpoint.** This is minor, since no reply shows
   it. With the defaults, five seconds into a minute, send `END r1 /login?pw=EPSECRETk3 error 3` and
   then `DELETE 1`. Wait 40 seconds, restart the server, and search the data folder three minutes
   later. No file should have `EPSECRETk3`: README.md says that a restart erases a deleted request's
   records a minute later, and makes an exception only for its id. It was still in `state.1`, though
   the request's `LOG` message had gone. In another run it was there after five minutes, and went
   after a second restart. With a wait of 70 seconds, the first restart erased it.

It has been fixed.

### For the owner to decide
Each of these was tried, and follows README.md or NOTES.md.
1. **A failure can be told `OK kept`, and not be stored.** After `END b /login error 3` and `DELETE 1`,
   a retry under the same id sent `END b /login error 9` within the grace period. It got `OK kept 1`,
   and `FIND b` and `TOTALS` showed nothing. If the deleted request was open, that can last for all of
   `--linger`, even beyond `--retention`, which would otherwise have closed it. The owner has settled
   that it stays. Storing such records could bring the secret back.
2. **A secret can't be deleted while its request is waiting.** After `LOG w error password=x`, `FIND w`
   gave nothing, since there's no number yet. The request was kept later, with the secret. So
   README.md's "You needn't wait for the request to end" only holds once it has been decided, which
   can take all of `--hold`. Deleting by id would cover that, but would be another command.
3. **The rest of a deleted request can be stored under a new number.** With `--linger 1s`, an open
   request was deleted, and logged again once that was over. That was kept as request 2, which takes a
   `DELETE` of its own. At the defaults, it takes a request that runs for over an hour.

## 2027-01-07: a second review, of the disk, the clock and the files
This looked where the one above didn't. The built server ran under a tracer that gave it a disk of a
set size and a clock that could be moved. It was tried with:
- A disk that filled up, and then deletions, timeouts, expiry, a shutdown and a restart.
- The clock set back and forward, and moved on by 26 hours while questions ran. The store's periodic
  rewrite erased a deleted request's message, endpoint and id.
- Each file removed, cut short or with a bit flipped, and the folder linked, moved or replaced while
  in use. It gave the right answer or an error, or refused to start.
- The least and greatest times in the options, signals, a shutdown during expiry, and a restart with
  990,000 open requests in the memory for 1,000.
- 3,000 busy services in the least memory that it accepts, a client that floods it with queries, and
  5.9 million requests that arrived while earlier ones expired.
- Two minutes of mixed traffic at 20 times the budget. After the first 20 seconds it kept close to the
  budget, and the estimates were within 3% of the truth.

A real file system wasn't filled, and the archive was never over 5 GB.

### Bugs
1. **A shutdown on a nearly full disk loses the waiting failures.** On a disk of 500 MB, with
   `--hold 1h`, send `LOG wN error` and 200 bytes for N from 1 to 100. Have other failures kept until
   records get `ERR down`, send SIGTERM, and start the server again. The 100 should be stored: they
   were accepted, README.md says that a request which has logged an error is always kept, and that
   `lost` is what a crash took. They need about 20 KB, and 58 MB was free. The server printed
   `error: it can't be saved now: full` and exited with 1. `STATS` then gave `dropped=100 lost=100`,
   though the restarted server kept a new failure at once, on the same disk. It lost all of 5,000 in
   the same way, while a single short one survived. A scenario test loses the 100 too, if it sets the
   disk's `free_bytes` to 0 and sends records until one is refused.

It has been fixed.

### For the owner to decide
Each of these was tried, and follows README.md, NOTES.md or the server library's manual. The owner has
since had the first and the last mended.
1. **A clock that's briefly wrong can erase the whole archive.** It was set eight days ahead for one
   second, and every stored request expired for good, with no warning beforehand. NOTES.md says that
   setting it forward ends retention early. Distrusting a jump would delay expiry after a real one.
2. **Records are refused while the disk still has room,** and README.md doesn't say how much to leave
   free. With 1.4 GB stored and 600 MB free, failures got `ERR down` for about half a second, a minute
   after a start. With 3 GB and 1 GB free, none did. After a disk of 127 MB had once been full, every
   record got `ERR down` with 104 MB free, until a restart three minutes later. The store holds space
   in reserve (`stet doc DISK`).
3. **A message can't have a line break,** so a stack trace can't be sent as it is. After
   `LOG m error Traceback:`, the line `  File x` got `ERR unknown`, and the connection was closed with
   the records behind it unread. A second line that reads `DELETE 1` would be a command. README.md
   doesn't tell services to escape line breaks, or how.
4. **A service that closes without reading its replies loses records, and no count shows it.** Of
   1,000 failures that were sent just before a close, 319 were received. README.md does say to read
   the replies, and that a record without one only may have been saved.
5. **SIGHUP counts as a crash,** so closing the server's terminal loses what's waiting. A waiting
   failure was `lost` after SIGHUP, and kept after SIGTERM or Ctrl-C.
