# Trail Signpost Schedule

A TCP console that works out the wording of every signpost in a trail network.

    stet build
    tmp/main --port 7000 --data data

Connect with `nc 127.0.0.1 7000`, and type `help`.
