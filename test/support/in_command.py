"""What a script that's given to `python` can use without importing it."""
import ctypes
import os
import signal
import socket
import threading
import time
from support import wait_for, wait_for_text, write
from support.faults import block_on
from support.habits import leave_descendant
from support.jamming import fill, jam, jam_all, start_jammer
from support.lanes import copy_through_jams
