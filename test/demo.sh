#!/bin/sh
# Checks that the demo's page fits a narrow screen. It runs in the package's folder.
set -eu

stet run demo/main.stet | grep -Fx 'At 320pt, the widths are [4, 80, 232, 4].'
