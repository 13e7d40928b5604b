#!/bin/sh
# Tests the output and exit codes of the built program, $PROGRAM. It runs in an empty folder.
set -eu
. "$(dirname "$0")/helpers.sh"

printf 'ship Tern\nreference granite\npoint mast from granite 20 m up\n' > survey
expect_exit 0 "$PROGRAM" check survey
expect_text out '20.0000 m up'

expect_exit 2 "$PROGRAM" check missing
expect_text err 'no such file or folder'

expect_exit 0 "$PROGRAM" --help
expect_text out usage

printf 'system sonar origin mast, axes forward port up, positive port-up bow-up bow-port\n' >> survey
printf '  entry granite\n' >> survey
expect_exit 0 "$PROGRAM" write survey settings
expect_exit 0 "$PROGRAM" write survey settings/
expect_text settings/sonar.csv 'granite,mast,ship-axes,0.000,0.000,-20.000'

# It can't be run from inside its folder, and leaves nothing beside that.
expect_exit 3 sh -c 'cd settings && "$PROGRAM" write ../survey ../settings'
expect_text err "can't write ../settings: access is denied"
[ ! -e .partial-tree-of-settings ]

# A folder that holds the survey, or a link to anything else, isn't replaced.
expect_exit 3 "$PROGRAM" write survey .
ln -s settings shortcut
expect_exit 3 "$PROGRAM" write survey shortcut
expect_text err "can't write shortcut: it's a link, and only a folder can be replaced"
ln -s ../survey settings/link
expect_exit 3 "$PROGRAM" write survey settings
expect_text err 'would destroy link'

# A recording that was saved in the folder is refused at once. This one takes no room on the disk.
rm settings/link
truncate -s 64G settings/raw.bin
expect_exit 3 timeout 10 "$PROGRAM" write survey settings
expect_text err 'would destroy raw.bin'
rm settings/raw.bin

# A link or a pipe isn't a hidden file, whatever its name.
ln -s ../survey settings/.link
expect_exit 3 "$PROGRAM" write survey settings
expect_text err 'would destroy .link'
rm settings/.link
mkfifo settings/Thumbs.db
expect_exit 3 timeout 10 "$PROGRAM" write survey settings
expect_text err 'would destroy Thumbs.db'
rm settings/Thumbs.db

# A hidden file is kept whatever its name, and stays private or executable.
odd=$(printf '._Icon\r\377')
echo icon > "settings/$odd"
echo secret > settings/.env
chmod 600 settings/.env
echo true > settings/.load
chmod 700 settings/.load
expect_exit 0 "$PROGRAM" write survey settings
expect_text "settings/$odd" icon
ls -l settings/.env settings/.load | cut -c 1-10 > modes
[ "$(echo $(cat modes))" = '-rw------- -rwx------' ]
[ ! -x settings/sonar.csv ]

# The limits let it write its folder, wherever --as-of stands among the operands.
printf 'sensor mru from granite 1 m aft\ncalibration 2026-03-01 mru in nav roll 0.15 deg\n' >> survey
printf 'system nav origin granite, axes forward port up, positive port-up bow-up bow-port\n' >> survey
for words in '--as-of 2026-03-01 write survey dated' 'write --as-of 2026-03-01 survey dated' \
  'write survey --as-of 2026-03-01 dated' 'write survey dated --as-of=2026-03-01'; do
  rm -rf dated
  expect_exit 0 "$PROGRAM" $words
  expect_text dated/nav.csv 'mru,granite,ship-axes,-1.000,0.000,0.000,0.150,0.000,0.000'
done
