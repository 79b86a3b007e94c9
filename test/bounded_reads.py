#!/usr/bin/env python3
"""Counts the probes that Postgres reads for passes, retests and new probes, on paths with drawn histories.

A transaction that reads a whole history keeps conflicting with the agents' once that's long enough.
Counting shows this on a short one, whatever the machine's speed.
"""
import random

from harness import add_agent, call, probe, running, wait_until, with_core_stack
from history import sql, without_triggers

RUN = 20_000  # probes in a row that are all alike
KINDS = [
    (size, outcome, reported_mtu)
    for size in (68, 734, 1200, 1400, 1500)
    for outcome, reported_mtu in [("arrived", None), ("vanished", None), ("bounced", None), ("bounced", 60)]
]


def add_history(key, target, draw):
    """Logs a probe of each of a few kinds, and saves a run of earlier-dated ones like it."""
    for kind in draw.sample(KINDS, 3):
        path_id = probe(key, target, *kind)
        without_triggers(f"""
            insert into probe (path_id, size, outcome, reported_mtu, logged_at)
            select path_id, size, outcome, reported_mtu, logged_at - interval '{draw.choice([0, 3])} days'
            from (select * from probe order by id desc limit 1) logged, generate_series(1, {RUN})""")
    return path_id


def probes_read():
    """A connection reports its counts as it closes, so the server has to be stopped."""
    others = "select count(*) from pg_stat_activity where usename = user and datname = current_database()"
    wait_until("the server's connections to close", 60, lambda: sql(others) == "1")
    return int(sql("""
        select seq_tup_read + (select sum(idx_tup_read) from pg_stat_user_indexes where relname = 'probe')
        from pg_stat_user_tables where relname = 'probe'"""))


def make_a_pass():
    sql("update path set review_at = now()")
    wait_until("the pass", 120, lambda: sql("select count(*) from path where review_at <= now()") == "0")


def answer_the_retests():
    while wanted := call(200, "GET", "/wanted-probes", key)["items"]:
        for each in wanted:
            probe(key, each["target"], each["size"], "arrived" if each["size"] <= 1396 else "vanished")


def log_new_probes():
    for target in targets:
        for kind in KINDS:
            if kind[0] != 1400:  # which would answer the retest
                probe(key, target, *kind)


def open_retests():
    call(201, "POST", "/retests", admin, {"path_ids": path_ids, "reason": "CHG-1"})


draw, targets, too_many = random.Random(1), ["a", "b", "c"], []
with running():
    sql("alter table probe set (autovacuum_enabled = off)")
    admin = with_core_stack()
    key = add_agent(admin, "edge1")
    probe(key, "quiet", 1200)
    path_ids = [probe(key, target, 1200) for target in targets]
    open_retests()

# Postgres first plans with no statistics, and then with them. The second retests have probes before them too.
for has_statistics in (False, True):
    with running():
        for target in targets:
            add_history(key, target, draw)
    if has_statistics:
        sql("analyze probe")

    for job in (log_new_probes, make_a_pass, answer_the_retests, make_a_pass, open_retests):
        before = probes_read()
        with running():
            job()
        count = probes_read() - before
        print(f"{job.__name__} read {count} probes")
        if count >= RUN:
            too_many.append(f"{job.__name__} read {count} probes")

assert not too_many, too_many
