LOAD 2024-02-10 january
arrivals 2024-01 900
cpi 2024-01 101.2
END

LOAD 2024-03-10 february
arrivals 2024-01 950
arrivals 2024-02 1000
cpi 2024-02 101.6
END

LOAD 2024-04-10 march
arrivals 2024-02 1040
arrivals 2024-03 1200
cpi 2024-03 102.3
END

LOAD 2024-12-01 audit
arrivals 2024-01 940
arrivals 2024-03 1100
END
