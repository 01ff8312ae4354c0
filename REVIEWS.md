# Reviews

## 2027-01-06: an independent review
Read the spec, the code and the claims, and ran the built server with: odd text and the largest
numbers, lines that look like HTTP, a second server on the same folder, the largest request in the
longest and the shortest lines, a kill after each, a shutdown with 335,000 requests waiting, up to
500 services at once, 40 readers of the largest page, and the least memory that it accepts.

### Bugs
1. **Failures are refused in the memory that the server asked for.** With `--memory-kb 1024
   --max-requests 150000 --grace 1h` it asks for 82 MB. Given that, and 149,000 lines of
   `END id endpoint error 1` with the longest ids and endpoints, it should keep them all, since
   they're within its limits. It answered `ERR down` to 38,173, and to every record after them.
2. **A hung request is sampled as an ordinary one when the server is busy.** With `--hold 1s`, 200
   services opened requests and never ended them. They waited over two seconds, so README.md's table
   makes them `timed_out` and favored. Half of those kept were `evicted`, at the ordinary rate.
3. **`ERR busy` when there's room.** With `--grace 1ms --max-requests 10`, 100 failures were sent 3 ms
   apart. None was waiting or in its grace period when the next came, so all should be kept. 80 were
   refused.
