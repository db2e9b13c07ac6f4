Traceback (most recent call last):
  File "/srv/app/reports/folders.py", line 6, in read_settings
    return json.loads(folder["settings"])
           ^^^^^^^^^^^^^^^^^^^^^^^^^^^^^^
  File "/usr/lib/python3.11/json/__init__.py", line 346, in loads
    return _default_decoder.decode(s)
           ^^^^^^^^^^^^^^^^^^^^^^^^^^
  File "/usr/lib/python3.11/json/decoder.py", line 337, in decode
    obj, end = self.raw_decode(s, idx=_w(s, 0).end())
               ^^^^^^^^^^^^^^^^^^^^^^^^^^^^^^^^^^^^^^
  File "/usr/lib/python3.11/json/decoder.py", line 353, in raw_decode
    obj, end = self.scan_once(s, idx)
               ^^^^^^^^^^^^^^^^^^^^^^
json.decoder.JSONDecodeError: Expecting property name enclosed in double quotes: line 1 column 2 (char 1)

The above exception was the direct cause of the following exception:

Traceback (most recent call last):
  File "/srv/app/reports/nightly.py", line 8, in build_report
    settings = inherited_settings(folder)
               ^^^^^^^^^^^^^^^^^^^^^^^^^^
  File "/srv/app/reports/folders.py", line 12, in inherited_settings
    return inherited_settings(folder["parent"])
           ^^^^^^^^^^^^^^^^^^^^^^^^^^^^^^^^^^^^
  File "/srv/app/reports/folders.py", line 12, in inherited_settings
    return inherited_settings(folder["parent"])
           ^^^^^^^^^^^^^^^^^^^^^^^^^^^^^^^^^^^^
  File "/srv/app/reports/folders.py", line 12, in inherited_settings
    return inherited_settings(folder["parent"])
           ^^^^^^^^^^^^^^^^^^^^^^^^^^^^^^^^^^^^
  [Previous line repeated 37 more times]
  File "/srv/app/reports/folders.py", line 13, in inherited_settings
    return read_settings(folder)
           ^^^^^^^^^^^^^^^^^^^^^
  File "/srv/app/reports/folders.py", line 8, in read_settings
    raise SettingsError("folder 4471 has unreadable settings") from error
reports.folders.SettingsError: folder 4471 has unreadable settings

During handling of the above exception, another exception occurred:

Traceback (most recent call last):
  File "<frozen runpy>", line 198, in _run_module_as_main
  File "<frozen runpy>", line 88, in _run_code
  File "/srv/app/reports/nightly.py", line 14, in <module>
    report = pool.submit(build_report, folder).result()
             ^^^^^^^^^^^^^^^^^^^^^^^^^^^^^^^^^^^^^^^^^^
  File "/usr/lib/python3.11/concurrent/futures/_base.py", line 449, in result
    return self.__get_result()
           ^^^^^^^^^^^^^^^^^^^
  File "/usr/lib/python3.11/concurrent/futures/_base.py", line 401, in __get_result
    raise self._exception
  File "/usr/lib/python3.11/concurrent/futures/thread.py", line 58, in run
    result = self.fn(*self.args, **self.kwargs)
             ^^^^^^^^^^^^^^^^^^^^^^^^^^^^^^^^^^
  File "/srv/app/reports/nightly.py", line 10, in build_report
    notify_owner(folder)
  File "/srv/app/reports/nightly.py", line 4, in notify_owner
    print(folder["owner"])
          ~~~~~~^^^^^^^^^
KeyError: 'owner'
