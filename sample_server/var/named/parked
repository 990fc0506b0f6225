$INCLUDE head
www         CNAME www.office.test.
