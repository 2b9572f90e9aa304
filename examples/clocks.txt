# Each zone's offset from universal time, and then its clock changes.
zone Berlin: +01:00
  +02:00 from 2027-03-28 01:00 UTC
  +01:00 from 2027-10-31 01:00 UTC

zone "New York": -05:00
  -04:00 from 2027-03-14 07:00 UTC
  -05:00 from 2027-11-07 06:00 UTC

zone Sydney: +11:00
  +10:00 from 2027-04-03 16:00 UTC
  +11:00 from 2027-10-02 16:00 UTC

zone Kathmandu: +05:45
