# mapdesk

Simulated desktops finish a shared list of maps with no coordinator. Given crashes and network
splits, the command reports the finished maps and duplicated effort of several ordering strategies.

    stet build
    tmp/main --split all@0-300 --crash 2@100
