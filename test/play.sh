#!/bin/sh
# Starts the built server, opens its first screen in Chromium, and saves a picture in tmp/frames.png.
# It fails on a 500, or if the page is blank, or logs or throws an error.
# It's skipped if Chromium doesn't start. To have it fail instead, as in CI, remove --skip-without-chromium.
cd "$(dirname "$0")/.." || exit

# Chromium can still be writing to its profile when the script below deletes that, which then fails
# with ENOTEMPTY. So give it a profile in tmp/, which isn't deleted until the next run.
if chromium=$(command -v "${CHROME:-${CHROME_PATH:-chromium}}"); then
  folder="$PWD/tmp/play"
  rm -rf "$folder" && mkdir -p "$folder" || exit
  cat > "$folder/chromium" <<END
#!/bin/sh
for flag; do
  shift
  case \$flag in --user-data-dir=*) flag="--user-data-dir=$folder/profile" ;; esac
  set -- "\$@" "\$flag"
done
exec "$chromium" "\$@"
END
  chmod +x "$folder/chromium"
  export CHROME="$folder/chromium" CHROME_PATH="$folder/chromium" PATH="$folder:$PATH"
fi

exec node "$STET_ROOT/web/browser/screenshots.mjs" --skip-without-chromium "$PROGRAM" tmp/frames.png
