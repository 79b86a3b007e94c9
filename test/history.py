"""What the scripts about long histories share. They save old probes with psql, since logging them would take days."""
import os
import subprocess


def sql(statements):
    command = ["psql", "-XqAt", "-v", "ON_ERROR_STOP=1", os.environ["DATABASE_URL"], "-c", statements]
    return subprocess.run(command, check=True, stdout=subprocess.PIPE, text=True).stdout.strip()


def without_triggers(statements):
    sql(f"""
        alter table probe disable trigger user, drop constraint probe_path_id_fkey;
        {statements};
        alter table probe enable trigger user, add foreign key (path_id) references path""")
