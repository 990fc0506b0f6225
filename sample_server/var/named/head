; Every zone begins with this.
$TTL 1h
@           SOA   ns.office.test. hostmaster.office.test. 2027010901 30m 15m 1w 5m
            NS    ns.office.test.
