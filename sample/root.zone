; A made-up root. Only test. is among the samples, so every name in example. is unknown.
$ORIGIN .
$TTL 2d
@               SOA   ns.nic.test. hostmaster.nic.test. 2027010901 30m 15m 1w 1d
                NS    ns.nic.test.
test            NS    ns.nic.test.
ns.nic.test     A     192.0.2.1
example         NS    ns.nic.example.
ns.nic.example  A     192.0.2.2
