#!/usr/bin/env python3
# Has a keeper send as many invitations as the store lets them in a day, and checks that they can
# still be disabled. Run it in an empty folder, with the built server's path in PROGRAM and a free
# port in PORT.
import os
import sys
from concurrent.futures import ThreadPoolExecutor

sys.path.insert(0, os.path.join(os.path.dirname(__file__), "..", "test"))
from large_lab import Person, invited, serving

COUNT = 100_000
CONNECTIONS = 8


def send_share(first):
    kim = Person("kim@example.com")
    for n in range(first, COUNT, CONNECTIONS):
        kim.send("people/invite", name=f"{n:😀<100}", email=f"{n:x<64}@example.com", role="keeper")


with serving() as keeper:
    invited(keeper, "kim", "keeper")
    kim_id = keeper.send("people/list")[1]["id"]
    with ThreadPoolExecutor(CONNECTIONS) as pool:
        list(pool.map(send_share, range(CONNECTIONS)))

    keeper = Person()  # The first connection has been idle for too long.
    keeper.send("people/set_disabled", id=kim_id, is_disabled=True)
    assert [person["name"] for person in keeper.send("people/list")] == ["Lab keeper", "kim"]
