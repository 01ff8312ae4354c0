# Keep the Interesting Requests

A sampling collector, as SPEC.md describes. So far it holds records and counts them.
