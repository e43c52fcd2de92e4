# Packs the release in out/. README.md says how to make that, and which settings to give it.
# The programs are static. Alpine adds the certificates for a mail relay, and a shell.
FROM alpine:3
RUN install -d -m 700 -o nobody -g nobody /data
COPY out/ /app/out/
WORKDIR /app
USER nobody
ENV HOST=0.0.0.0 DATA=/data
EXPOSE 8080
CMD ["/app/out/main"]
