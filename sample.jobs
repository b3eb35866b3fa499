# A server that crawls every night at two.
#
# DAYS       START            DURATION  NAME, and any @limit on when it may run

# Everybody picked two o'clock.
daily        02:00            50m       database backup @22:00-06:00
daily        02:00            12m       rotate logs
daily        01:30            1h10m     rebuild search index @23:00-06:00
daily        02:00            25m       update virus definitions
mon-fri      02:15            40m       export to warehouse @mon-fri 00:00-07:00  # finance needs it by seven
tue,thu      02:20            20m       vacuum tables
sun          01:00            4h30m     full backup to tape @sat,sun
sat          02:00            2h        scrub RAID

# All day long
daily        00:00/6h         20m       sync mirrors
daily        00:20/12h        90s       renew certificates

# Office hours
mon-fri      08:00-18:00/1h   15m       import orders
mon-fri      09:00            35m       send newsletters
mon,wed,fri  09:10            25m       sales report
mon-fri      12:00-16:00/2h   30m       refresh dashboards
fri          16:00            1h45m     payroll @fixed

# These run past midnight, and the last one past the end of the week.
daily        23:40            45m       transcode uploads
wed          22:00            5h        retrain spam filter
sun          23:00            3h15m     weekly statistics

# Lines that can't be read are reported, and kept when you save.
whenever     dave remembers   to run    the cleanup
