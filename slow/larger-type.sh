#!/bin/sh
# Tries every window with every size of type, which takes a few minutes. Run it from the project's top.
set -e
stet build
SITE=site/tmp/site test/larger-type.mjs 1
