#!/bin/sh
# Even in dithered art, finding a contact mustn't be much slower than going one pixel at a time.
. test/setup.sh
build tests/dithered_contacts.stet
"$program"
