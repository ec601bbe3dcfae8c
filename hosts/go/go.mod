module hotspot

go 1.22
