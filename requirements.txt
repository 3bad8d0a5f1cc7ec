# files: legacy/port_time.py
