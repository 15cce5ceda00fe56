# Two-Rate Policer Bench

A web service that runs packet traces through a two-rate three-color marker (RFC 2698).
