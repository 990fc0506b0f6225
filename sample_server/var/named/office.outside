$INCLUDE head
ns          A     192.0.2.53
www         A     192.0.2.80
