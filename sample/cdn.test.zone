$ORIGIN cdn.test.
$TTL 1m
@           SOA   ns hostmaster 2027010901 30m 15m 1w 1m
            NS    ns
ns          A     203.0.113.1
*.edge      A     203.0.113.80
            A     203.0.113.81
